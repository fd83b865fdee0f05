// What a reader is shown of a message, and what its Copy buttons give.
import test_tabs { BrowserTab, css }
import server/scenarios
import ../share/limits { Body }
import ../share/names { columns, tables }
import ./account { joined }
import ./desk { engineer, replying }
import ./main { play }
import ./opening { asking }

type Part = prose(Text) | box(Text)

// Reads the message that a selector picks, and presses each of its Copy buttons. A tab gives what's
// shown with its white space collapsed, so only a box's lines are exact.
fn parts_of(tab: BrowserTab, message: Str) -> List<Part> {
  var parts = List<Part>()
  for position in 2..=tab.count(css("{message} > *")) {
    part: Text = "{message} > :nth-child({position})"
    if tab.texts(css("{part}.prose")).first() is some(text) {
      parts.push(:prose(text))
      continue
    }

    tab.click(css("{part} button[aria-label='Copy code']"))
    copied = tab.copied() else panic("nothing was copied")
    expect tab.texts(css("{part} pre")) == [copied.words().list().join(" ")]
    parts.push(:box(copied))
  }

  parts
}

fn ask(customer: scenarios.TestClient, question: Body = "SELECT surname FROM patients;") -> Text {
  customer.send(asking(tables(["patients"]) + columns(["surname"]), "Slow", question))
}

fn expect_customer_gets(reply: Body, parts: List<Part>) {
  play(() => {
    (ann, eve) = (joined("ann"), engineer("eve"))
    id = ask(ann)
    eve.send(replying(eve, id, reply))
    expect parts_of(ann.open_tab("/tickets/{id}"), ".from-support") == parts
  })
}

test "a fence may name a database" with scenarios, test_tabs {
  expect_customer_gets(
    "Try:\n```postgresql\nSELECT column_1 FROM table_1\n```\nThen send me the plan.",
    [:prose("Try:"), :box("SELECT surname FROM patients"), :prose("Then send me the plan.")],
  )
}

test "each pair of fences makes a box, whatever they name" with scenarios, test_tabs {
  reply = """
    ```mysql
    DELETE FROM table_1;
    ```
    But back it up first.
    ```PL/SQL
    SELECT 1 FROM dual
    ```
    """

  expect_customer_gets(reply, [
    :box("DELETE FROM patients;"),
    :prose("But back it up first."),
    :box("SELECT 1 FROM dual"),
  ])
}
