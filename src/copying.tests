// What a reader is shown of a message, and what its Copy buttons give.
import test_tabs { BrowserTab, css }
import server/scenarios
import ../share/limits { Body }
import ../share/names { columns, tables }
import ./account { joined }
import ./call_helpers { asking, engineer, following_up, read_by, replying }
import ./main { play }
import ./notes
import ./page_helpers { list_names }
import ./tickets

type Part = prose(Text) | box(Text)

// Reads the message that a selector picks, and presses each of its Copy buttons. A tab gives what's
// shown with its white space collapsed, so only a box's lines are exact.
fn parts_of(tab: BrowserTab, message: Str) -> List<Part> {
  var parts = List<Part>()
  for position in 2..=tab.count(css("{message} > *")) {
    part: Text = "{message} > :nth-child({position})"
    if tab.texts(css("{part}.prose")).first() is some(text) {
      parts.push(:prose(text))
      continue
    }

    tab.click(css("{part} button[aria-label='Copy code']"))
    copied = tab.copied() else panic("nothing was copied")
    expect tab.texts(css("{part} pre")) == [copied.words().list().join(" ")]
    parts.push(:box(copied))
  }

  parts
}

fn ask(customer: scenarios.TestClient, question: Body = "SELECT surname FROM patients;") -> Text {
  customer.send(asking(tables(["patients"]) + columns(["surname"]), "Slow", question))
}

fn expect_customer_gets(reply: Body, parts: List<Part>) {
  play(() => {
    (ann, eve) = (joined("ann"), engineer("eve"))
    id = ask(ann)
    eve.send(replying(eve, id, reply))
    expect parts_of(ann.open_tab("/tickets/{id}"), ".from-support") == parts
  })
}

test "a fence may name a database" with scenarios, test_tabs {
  expect_customer_gets(
    "Try:\n```postgresql\nSELECT column_1 FROM table_1\n```\nThen send me the plan.",
    [:prose("Try:"), :box("SELECT surname FROM patients"), :prose("Then send me the plan.")],
  )
}

test "each pair of fences makes a box, whatever they name" with scenarios, test_tabs {
  reply = """
    ```mysql
    DELETE FROM table_1;
    ```
    But back it up first.
    ```PL/SQL
    SELECT 1 FROM dual
    ```
    """

  expect_customer_gets(reply, [
    :box("DELETE FROM patients;"),
    :prose("But back it up first."),
    :box("SELECT 1 FROM dual"),
  ])
}

test "a BEGIN that's straight after a fence's backticks is copied with the rest"
    with scenarios, test_tabs {
  play(() => {
    (ann, eve) = (joined("ann"), engineer("eve"))
    id = ask(ann, "SELECT 1 FROM patients;")
    eve.send(replying(eve, id, "```BEGIN;\nDELETE FROM table_1;\nROLLBACK;\n```"))
    expect parts_of(ann.open_tab("/tickets/{id}"), ".from-support")
      == [:box("BEGIN;\nDELETE FROM patients;\nROLLBACK;")]
    expect parts_of(eve.open_tab("/queue/{id}"), ".from-support")
      == [:box("BEGIN;\nDELETE FROM table_1;\nROLLBACK;")]
  })
}

test "so is an EXPLAIN in any capitals, but not a label" with scenarios, test_tabs {
  reply = """
    ```Explain
    DELETE FROM table_1;
    ```
    Then:
    ```postgresql
    VACUUM table_1;
    ```
    """

  expect_customer_gets(reply, [
    :box("Explain\nDELETE FROM patients;"),
    :prose("Then:"),
    :box("VACUUM patients;"),
  ])
}

test "a trial run is copied whole, with its comments" with scenarios, test_tabs {
  gap: Str = each("\n", "\n\n")
  trial = """
    BEGIN;
    -- remove the old rows:
    DELETE FROM table_1 WHERE column_1 IS NULL;
    -- this is only a trial
    ROLLBACK;
    """

  copied = """
    BEGIN;
    -- remove the old rows:
    DELETE FROM patients WHERE surname IS NULL;
    -- this is only a trial
    ROLLBACK;
    """

  expect_customer_gets(trial.replace("\n", gap), [:box(copied.replace("\n", gap))])
}

test "a function is copied to its end" with scenarios, test_tabs {
  reply = """
    Add this:
    CREATE FUNCTION tidy() RETURNS void AS $$
    BEGIN
      DELETE FROM table_1 WHERE column_1 IS NULL;
    END;
    $$ LANGUAGE plpgsql;
    Run it nightly.
    """

  copied = """
    CREATE FUNCTION tidy() RETURNS void AS $$
    BEGIN
      DELETE FROM patients WHERE surname IS NULL;
    END;
    $$ LANGUAGE plpgsql;
    """

  expect_customer_gets(reply, [:prose("Add this:"), :box(copied), :prose("Run it nightly.")])
}

test "a SET isn't offered without its UPDATE" with scenarios, test_tabs {
  expect_customer_gets("Update table_1\nSET column_1 = NULL\nWHERE id = 4;", [
    :prose("Update patients SET surname = NULL WHERE id = 4;"),
  ])
}

test "a SHOW is copied with the comment above it" with scenarios, test_tabs {
  expect_customer_gets("-- which indexes are there?\nSHOW INDEX FROM table_1;", [
    :box("-- which indexes are there?\nSHOW INDEX FROM patients;"),
  ])
}

test "a DELETE isn't offered without its condition" with scenarios, test_tabs {
  expect_customer_gets("IF @copies > 0\n  DELETE FROM table_1;", [
    :prose("IF @copies > 0 DELETE FROM patients;"),
  ])
}

test "a sentence that ends in a colon keeps two statements apart" with scenarios, test_tabs {
  expect_customer_gets("ANALYZE table_1;\nIf that doesn't help:\nVACUUM table_1;", [
    :box("ANALYZE patients;"),
    :prose("If that doesn't help:"),
    :box("VACUUM patients;"),
  ])
}

fn trial_on(name: Str) -> Text { "BEGIN;\n-- a trial\nDELETE FROM {name};\nROLLBACK;" }

test "every kind of message has the same boxes, which copy the names that their reader sees"
    with scenarios, test_tabs {
  fence: Str = each("", "```")
  play(() => {
    (ann, eve) = (joined("ann"), engineer("eve"))
    (real, hidden) = (trial_on("patients"), trial_on("table_1"))
    id = ask(ann, "Is this safe:\n{fence}{real}")
    ann.send(following_up(ann, id, "Is this safe:\n{fence}{real}"))
    eve.send(replying(eve, id, "Is this safe:\n{fence}{hidden}"))
    eve.send(Server.notes.add(id, "Is this safe:\n{fence}{hidden}"))

    (theirs, ours) = (ann.open_tab("/tickets/{id}"), eve.open_tab("/queue/{id}"))
    messages = [1, 2, 3, 4].map(position => ".message:nth-child({position})")
    for message in messages {
      expect parts_of(ours, message) == [:prose("Is this safe:"), :box(hidden)]
    }

    for (reading, copied) in [("Your names", real), ("As engineers see it", hidden)] {
      theirs.click(reading)
      for message in messages[..3] {
        expect parts_of(theirs, message) == [:prose("Is this safe:"), :box(copied)]
      }
    }
  })
}

test "a copy of the whole message keeps its fences and its blank lines" with scenarios, test_tabs {
  play(() => {
    ann = joined("ann")
    question = "Why?\n\n```mysql\nSELECT surname FROM patients\n```\n"
    tab = ann.open_tab("/tickets/{ask(ann, question)}")
    tab.click("Copy the whole message")
    expect tab.copied() == question
  })
}

test "a name's signs go into its stand-in, and come back with it" with scenarios, test_tabs {
  play(() => {
    (ann, eve) = (joined("ann"), engineer("eve"))
    tab = ann.open_tab("/new")
    list_names(tab, "Columns", "Amount (USD), Order #")
    tab.type("Subject", "Slow")
    tab.type("Question", `SELECT sum("Amount (USD)"), [Order #] FROM t ORDER BY 2;`)
    tab.click("Send to support")
    id = copy ann.send(Server.tickets.mine())[0].id
    expect read_by(eve, id)[0] == `SELECT sum("Column_1"), [Column_2] FROM t ORDER BY 2;`

    eve.send(replying(eve, id, `CREATE INDEX ON t ("Column_1");`))
    tab.reload()
    expect parts_of(tab, ".from-support") == [:box(`CREATE INDEX ON t ("Amount (USD)");`)]
  })
}
