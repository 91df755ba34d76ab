import system { FakeLog, FakeStdout }

test "the demo prints both lists, and labels a new claim" {
  var stdout = FakeStdout.new()
  code = with Console = edit stdout, Log = FakeLog.new() { main() }
  expect code == 0
  expect stdout.out.utf8_lossy() == """
    With a penalty of 0.5:
    if no receipt then return (4 records, 0 mistakes)
    else if approved in advance then pay (3 records, 0 mistakes)
    else if over $500 then review (4 records, 0 mistakes)
    else pay (5 records, 1 mistake)
    1 mistake, score 2.5, optimal

    With a penalty of 3:
    if no receipt then return (4 records, 0 mistakes)
    else pay (12 records, 5 mistakes)
    5 mistakes, score 8, optimal

    "no receipt" catches the records at [12, 13, 14, 15]
    "approved in advance" catches the records at [5, 6, 7]
    "over $500" catches the records at [8, 9, 10, 11]

    A new claim for $740: review

    """
}
