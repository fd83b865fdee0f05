import ./names { NameText, tables }

fn found(listed: [NameText], text: Str) -> List<Text> {
  finder = Finder(tables(listed))
  finder.split(text).map(run => run.text).filter(run => finder.kind_of(run) is not none)
}

expect found(["orders"], "orders, ORDERS.id, `Orders`") == ["orders", "ORDERS", "Orders"]
expect found(["orders"], "orders_2024 reorders orders$log orders2 ordersé").is_empty()
expect found([], "orders").is_empty()

test "the longest name wins, and one of several words may be wrapped" {
  listed: [NameText] = ["Order", "Order Details", "db1.example.com"]
  expect found(listed, "[order details] or [Order]") == ["order details", "Order"]
  expect found(listed, "Order\n  Details") == ["Order\n  Details"]
  expect found(listed, "Order Details2 Order, Details") == ["Order", "Order"]
  expect found(listed, "at db1.example.com. Not db1.example.community") == ["db1.example.com"]
}

test "a name is found even if a symbol in it is typed in two parts" {
  expect found(["a ≠ b"], "a =\u{338} b, a ≠ b") == ["a =\u{338} b", "a ≠ b"]
  expect found(["a =\u{338} b"], "a =\u{338} b, a ≠ b") == ["a =\u{338} b", "a ≠ b"]
}

test "so is one that has such a symbol among its signs" {
  name: NameText = each("a (b ≠)", "a (b =\u{338})")
  expect found([name], "a (b =\u{338}), a (b ≠)") == ["a (b =\u{338})", "a (b ≠)"]
}

test "a name's signs may be spaced in any way, but not left out" {
  expect found(["Order #"], "order\n  #, Order#, Order, Order # 1") == ["order\n  #", "Order #"]
  expect found(["( net) total"], "((\u{2003}net) total)") == ["(\u{2003}net) total"]
}

test "of two names that want the same sign, the first gets it" {
  expect found(["a (b [)", "[) c] d"], "a (b [) c] d") == ["a (b [)"]
}
