import calls { ExportCall }
import test_tabs { css }
import server/scenarios { TestClient, becomes_true }
import ../share/names { tables }
import ./account { joined }
import ./call_helpers { ask_about_patients, asking, engineer, following_up, read_by, replying }
import ./main { play }
import ./notes

test "an engineer answers in stand-ins, and the customer copies it with their names"
    with scenarios, test_tabs {
  play(() => {
    ann = joined("ann")
    id = ask_about_patients(ann)
    (theirs, ours) = (ann.open_tab("/tickets/{id}"), engineer("eve").open_tab("/queue/{id}"))
    expect ours.texts(css("h1")) == ["table_1 is slow"]
    expect ours.texts(css(".inserts mark")) == ["table_1", "column_1"]
    ours.type("Your reply", "Table_1 needs an index.\n\nCREATE INDEX ON table_1 (COLUMN_1);")
    ours.click("Send reply")
    expect ours.is_visible("Waiting on customer") and ours.value("Your reply") == ""

    expect becomes_true(15s, () => theirs.is_visible("Answered"))
    expect theirs.texts(css(".from-support .prose")) == ["patients needs an index."]
    theirs.click(css(".from-support button[aria-label='Copy code']"))
    expect theirs.copied() == "CREATE INDEX ON patients (hiv_status);"
    for name in ["patients", "hiv_status", "visits"] {
      expect not ours.received_text().contains(name)
    }
  })
}

test "an engineer inserts stand-ins, and is warned of words that won't be swapped back"
    with scenarios, test_tabs {
  play(() => {
    tab = engineer("eve").open_tab("/queue/{ask_about_patients(joined("ann"))}")
    tab.type("Your reply", "Vacuum ")
    tab.click("Insert table_1")
    expect tab.value("Your reply") == "Vacuum table_1" and tab.count(css(".alert")) == 0
    tab.type("Your reply", "Join TABLE_1 to table_2 with idx_column_1")
    expect tab.has_text(css(".alert"), "as they are: table_2, idx_column_1")
  })
}

test "a function's body in dollar quotes is swapped both ways" with scenarios, test_tabs {
  play(() => {
    (ann, eve) = (joined("ann"), engineer("eve"))
    id = ann.send(asking(tables(["patients"]), "Slow", "AS $$SELECT count(*) FROM patients$$"))
    tab = eve.open_tab("/queue/{id}")
    expect tab.texts(css(".prose")) == ["AS $$SELECT count(*) FROM table_1$$"]
    tab.type("Your reply", "AS $$SELECT 1 FROM TABLE_1$$")
    expect tab.count(css(".alert")) == 0
    tab.click("Send reply")
    expect ann.open_tab("/tickets/{id}").texts(css(".from-support .prose"))
      == ["AS $$SELECT 1 FROM patients$$"]
  })
}

test "an engineer isn't warned of a name that's really the customer's" with scenarios, test_tabs {
  play(() => {
    id = joined("ann").send(asking([], "Slow", "Our table_7 is slow."))
    tab = engineer("eve").open_tab("/queue/{id}")
    tab.type("Your reply", "Join table_7 to table_8")
    expect tab.has_text(css(".alert"), "as they are: table_8")
  })
}

test "a reply that guesses at a private name is saved as it was written" with scenarios {
  play(() => {
    (id, eve) = (ask_about_patients(joined("ann")), engineer("eve"))
    eve.send(replying(eve, id, "Is it patients, visits or orders?"))
    expect read_by(eve, id)[1] == "Is it patients, visits or orders?"
  })
}

test "of two engineers who answer at once, the second is asked to read the first"
    with scenarios, test_tabs {
  play(() => {
    (id, eve) = (ask_about_patients(joined("ann")), engineer("eve"))
    tab = engineer("fay").open_tab("/queue/{id}")
    tab.type("Your reply", "Try an index.")
    tab.set_network(:late_request(2s))
    tab.click("Send reply")
    eve.send(replying(eve, id, "Try ANALYZE."))
    expect becomes_true(10s, () => tab.has_text(css("body"), "There's a new message"))
    expect tab.value("Your reply") == "Try an index." and tab.count(css(".message")) == 2

    tab.set_network(:ok)
    tab.click("Send reply")
    expect becomes_true(10s, () => tab.count(css(".message")) == 3)
  })
}

test "a follow-up that appears while an engineer is typing stops their reply once"
    with scenarios, test_tabs {
  play(() => {
    ann = joined("ann")
    id = ask_about_patients(ann)
    tab = engineer("eve").open_tab("/queue/{id}")
    tab.type("Your reply", "Try an index.")
    ann.send(following_up(ann, id, "It's down now."))
    expect becomes_true(15s, () => tab.is_visible("It's down now."))
    tab.click("Send reply")
    expect tab.has_text(css("body"), "has changed since") and tab.count(css(".message")) == 2
    tab.click("Send reply")
    expect tab.count(css(".message")) == 3
  })
}

test "a customer can't use the engineers' desk, even for their own ticket" with scenarios {
  play(() => {
    ann = joined("ann")
    id = ask_about_patients(ann)
    expect ann.send(Server.desk.ticket(id)) fails e and e.kind is :forbidden
    expect ann.send(Server.desk.reply(id, Seen.of(1), "Hello")) fails e and e.kind is :forbidden
  })
}

test "a long ticket is drawn as it's scrolled through, with every message and note in its place"
    with scenarios, test_tabs {
  set_time_limit(2m)
  play(() => {
    (ann, eve) = (joined("ann"), engineer("eve"))
    id = ask_about_patients(ann)
    var expected = List<Text>()
    for number in 1..=12 {
      eve.send(replying(eve, id, "Reply {number} on table_1" + " and so on".repeat(500)))
      eve.send(Server.notes.add(id, "Note {number} on table_1"))
      expected.extend(["Reply {number}", "Note {number}"])
    }

    tab = eve.open_tab("/queue/{id}")
    expect tab.count(css(".message")) < 25
    var seen = Set<Text>()
    for _ in 0..40 {
      for text in tab.texts(css(".message .prose")) { seen.add(text.cut_text(" on ").0) }
      tab.scroll_by(css("html"), 0.0, 600.0)
    }

    expect seen.keys() == expected
  })
}
