expect all_in("SELECT p.dob, \"Order Details\".x$1 FROM patients_2024;")
  == ["SELECT", "p", "dob", "Order", "Details", "x$1", "FROM", "patients_2024"]

expect all_in("“größe”—名前\u{a0}cafe\u{301}") == ["größe", "名前", "cafe\u{301}"]
expect split("").is_empty() and all_in(" -- ").is_empty()

expect key("Order\r\n  DETAILS") == key("order details")
expect key("CAFE\u{301}") == key("café")
expect key("café") != key("cafe") and key("order_details") != key("order details")

test "a text's runs join to give it back" (text: Text) { expect join(split(text)) == text }
