# rulelist
A Stet package that searches for a short if-then-else list that classifies labeled records. SPEC.md describes it.
