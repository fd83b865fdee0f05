fn shown(text: Str, kind: Kind) -> List<Text> {
  read(text, kind).map(name => "{name.kind.stem} {name.text}")
}

expect shown(each("orders", " \"orders\" ", "`orders`", "#orders"), :of_table) == ["table orders"]
expect shown("[Order Details]", :of_table) == ["table Order Details"]
expect shown("\"billing\".\"orders\"", :of_table) == ["name billing", "table orders"]
expect shown("billing.orders.total", :of_column) == ["name billing", "table orders", "column total"]
expect shown("db1.example.com.", :other) == ["name db1.example.com"]

test "what can't be a name is kept, so that the customer is told" {
  typed = read("orders", :of_table) + read(each("--", "x".repeat(129)[..]), :of_column)
  expect usable(typed).size == 1 and problem(typed) is not none and problem(typed[..1]) is none
}

expect without_repeats(read("a", :of_table) + read("A", :other)) == read("a", :of_table)

test "a name keeps a # or % that ends it, and a bracket whose partner lies between its words" {
  typed: [Str] = [
    "[Amount (USD)]", "Weight [kg]", "\"Order #\"", "Margin %", "(total)", "risk()", "#tmp",
  ]
  expect usable(typed.flat_map(text => read(text, :of_column))).map(name => name.text)
    == ["Amount (USD)", "Weight [kg]", "Order #", "Margin %", "total", "risk", "tmp"]
}

test "a name is listed with all its own signs, whatever it's wrapped in" {
  for first in ["a", "(a) b", "[a] b", "((a) b) c", "[(a) b] c", "(-a) b"] {
    for last in ["", "#", " #", " %", "-#", " ##", " (d)", "[d]", " (d [e])", " (in %)", " (d) %"] {
      for (open, close) in [
        ("", ""), (" ", " "), ("\"", "\""), ("[", "]"), ("('", "');"), ("#", "()"),
      ] {
        expect shown("{open}{first}{last}{close}", :of_column) == ["column {first}{last}"]
      }
    }
  }
}
