// Finds a rule list for which expense claims an auditor should review.

import rulelist { Dataset, Record }

data Expense { dollars: Int, has_receipt: Bool, on_weekend: Bool, was_approved: Bool }

const conditions: List<Text> = ["over $500", "no receipt", "on a weekend", "approved in advance"]

// The answers are in the order of `conditions`.
fn answers_for(expense: Expense) -> List<Bool> {
  [expense.dollars > 500, not expense.has_receipt, expense.on_weekend, expense.was_approved]
}

fn past(label: Str, dollars: Int, remarks: Str) -> Record {
  expense = Expense {
    dollars,
    has_receipt: not remarks.contains("no receipt"),
    on_weekend: remarks.contains("weekend"),
    was_approved: remarks.contains("approved"),
  }

  Record { label, answers: answers_for(expense) }
}

fn history() -> List<Record> {
  [
    past("pay", 40, ""),
    past("pay", 120, ""),
    past("pay", 310, ""),
    past("pay", 75, "weekend"),
    past("review", 480, "weekend"),
    past("pay", 900, "approved"),
    past("pay", 2400, "approved"),
    past("pay", 650, "approved, weekend"),
    past("review", 700, ""),
    past("review", 1800, ""),
    past("review", 560, "weekend"),
    past("review", 3100, "weekend"),
    past("return", 30, "no receipt"),
    past("return", 95, "no receipt, weekend"),
    past("return", 820, "no receipt"),
    past("return", 1500, "no receipt, approved"),
  ]
}

fn main() {
  data = Dataset.new(conditions, history())

  // A rule has to save more mistakes than its penalty, so a higher one gives a shorter list.
  detailed = rulelist.find(data, penalty: 0.5)
  Console.print("With a penalty of 0.5:\n{detailed}\n")
  Console.print("With a penalty of 3:\n{rulelist.find(data, penalty: 3)}\n")

  for rule in detailed.list.rules {
    Console.print("\"{rule.name}\" catches the records at {rule.then.caught}")
  }

  expense = Expense { dollars: 740, has_receipt: true, on_weekend: false, was_approved: false }
  Console.print("\nA new claim for $740: {detailed.list.predict(answers_for(expense))}")
}
