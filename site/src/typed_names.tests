fn shown(text: Str, kind: Kind) -> List<Text> {
  read(text, kind).map(name => "{name.kind.stem} {name.text}")
}

expect shown(each("orders", " \"orders\" ", "`orders`", "#orders"), :of_table) == ["table orders"]
expect shown("[Order Details]", :of_table) == ["table Order Details"]
expect shown("\"billing\".\"orders\"", :of_table) == ["name billing", "table orders"]
expect shown("billing.orders.total", :of_column) == ["name billing", "table orders", "column total"]
expect shown("db1.example.com.", :other) == ["name db1.example.com"]

test "a dot between round brackets doesn't separate names" {
  expect shown("Amount (incl. VAT)", :of_column) == ["column Amount (incl. VAT)"]
  expect shown("patients.dob", :of_column) == ["table patients", "column dob"]
  expect shown("sales.Q1 (a. (b.c) d.e).net (v1.2)", :of_column)
    == ["name sales", "table Q1 (a. (b.c) d.e)", "column net (v1.2)"]
  expect shown("sales.Totals (incl. VAT)", :of_table) == ["name sales", "table Totals (incl. VAT)"]
}

test "but one after half of a pair does, and so does one between square brackets" {
  expect shown(each("a (b.c", "a (b.c]"), :of_column) == ["table a (b", "column c"]
  expect shown(each("a).(b", "[a.b]"), :of_column) == ["table a", "column b"]
}

expect shown("Margin (%)", :of_column) == ["column Margin"]

test "what can't be a name is kept, so that the customer is told" {
  typed = read("orders", :of_table) + read(each("--", "x".repeat(129)[..]), :of_column)
  expect usable(typed).size == 1 and problem(typed) is not none and problem(typed[..1]) is none
}

expect without_repeats(read("a", :of_table) + read("A", :other)) == read("a", :of_table)

test "a name keeps a # or % that ends it, and a bracket whose partner lies between its words" {
  typed: [Str] = [
    "[Amount (USD)]", "Weight [kg]", "\"Order #\"", "Margin %", "(total)", "risk()", "#tmp",
  ]
  expect usable(typed.flat_map(text => read(text, :of_column))).map(name => name.text)
    == ["Amount (USD)", "Weight [kg]", "Order #", "Margin %", "total", "risk", "tmp"]
}

test "a name is listed with all its own signs, whatever it's wrapped in" {
  for first in ["a", "(a) b", "[a] b", "((a) b) c", "[(a) b] c", "(-a) b"] {
    for last in ["", "#", " #", " %", "-#", " ##", " (d)", "[d]", " (d [e])", " (in %)", " (d) %"] {
      for (open, close) in [
        ("", ""), (" ", " "), ("\"", "\""), ("[", "]"), ("('", "');"), ("#", "()"),
      ] {
        expect shown("{open}{first}{last}{close}", :of_column) == ["column {first}{last}"]
      }
    }
  }
}

test "a name that's put back has all the chips that it had, whatever was typed meanwhile" {
  before = ["a", "Dob", "b", "dob"].flat_map(text => read(text, :of_table))
  expect put_back(without(before, "DOB"), "DOB", before) == before
  expect put_back(read("DOB", :other), "dob", before) == [before[1], before[3]]
  expect put_back(read("c", :other), "c", before) == read("c", :other)
}
