// "Not private" at the preview, and its Undo.
import test_tabs { BrowserTab, css }
import server/scenarios { TestClient, becomes_true, kill, start, wait }
import ../share/limits
import ../share/names { Kind, columns, tables }
import ./account { joined }
import ./call_helpers {
  ask_about_patients, asking, engineer, listed_on, numbered, read_by, save, saved_by,
}
import ./desk
import ./follow_ups
import ./main { play }
import ./page_helpers { free, list_names, offers, previewed, send_question, undo, write_question }
import ./saved_names
import ./tickets

with scenarios, test_tabs

fn said(tab: BrowserTab) -> Text { tab.texts(css(".not-private p")).join(" ").trim() }

const slow_query = "Since version 17 this QUERY is slow: SELECT dob FROM patients;"

const all_hidden: List<Text> = [
  "Slow column_1",
  "Since column_2 17 this COLUMN_1 is slow: SELECT column_3 FROM table_1;",
]

fn free_query_and_version(customer: TestClient) -> BrowserTab {
  save(customer, tables(["patients"]) + columns(["version", "query", "dob"]))
  tab = write_question(customer, slow_query)
  tab.type("Subject", "Slow query")
  expect previewed(tab) == all_hidden and offers(tab) == ["query", "version", "dob", "patients"]
  free(tab, "query")
  expect said(tab) == "Freed “query”. It's no longer saved."
  free(tab, "version")
  tab
}

// The column Status is saved, if `is_saved`, and status is typed in Tables.
fn write_about_status(customer: TestClient, is_saved: Bool = true) -> BrowserTab {
  if is_saved { save(customer, columns(["Status"])) }
  tab = write_question(customer, "status is wrong")
  list_names(tab, "Tables", "status")
  expect previewed(tab) == ["Slow", "table_1 is wrong"] and offers(tab) == ["status"]
  tab
}

test "freed names are sent as they were typed, in a question and in a follow-up" {
  play(() => {
    (ann, eve) = (joined("ann"), engineer("eve"))
    tab = free_query_and_version(ann)
    sent: Text = "Since version 17 this QUERY is slow: SELECT column_1 FROM table_1;"
    expect previewed(tab) == ["Slow query", sent] and tab.value("Question") == slow_query
    expect ann.send(Server.tickets.mine()).is_empty()
    id = send_question(tab)
    kill()
    start([])
    expect eve.send(Server.desk.ticket(id)).subject == "Slow query" and read_by(eve, id) == [sent]
    expect ann.send(Server.tickets.one(id)).glossary?.restore(sent) == slow_query
    expect saved_by(ann) == tables(["patients"]) + columns(["dob"])
    expect listed_on(ann, id) == ["dob", "patients"]

    save(ann, columns(["plan"]))
    tab.reload()
    tab.type("Follow up", "The plan is attached")
    expect previewed(tab) == ["The column_2 is attached"]
    free(tab, "plan")
    expect said(tab) == "Freed “plan”. It's no longer saved."
    tab.click("Send follow-up")
    expect read_by(eve, id) == [sent, "The plan is attached"] and said(tab) == ""
    expect not tab.is_visible("Undo")
    expect saved_by(ann) == tables(["patients"]) + columns(["dob"])
    expect listed_on(ann, id) == ["dob", "patients"]
  })
}

test "a click takes a name out of its field and off the saved list" {
  play(() => {
    (ann, is_saved) = (joined("ann"), each(true, false))
    tab = write_about_status(ann, is_saved: is_saved)
    if not is_saved { tab.set_network(:offline) }  // It needs no server then.
    free(tab, "status")
    expect previewed(tab) == ["Slow", "status is wrong"] and offers(tab).is_empty()
    expect tab.count(css(".chip")) == 0 and saved_by(ann).is_empty()
    expect said(tab)
      == if is_saved { "Freed “status”. It's no longer saved." } else { "Freed “status”." }
  })
}

test "a shorter name inside the freed one is replaced, and then offered" {
  play(() => {
    ann = joined("ann")
    save(ann, tables(["Order Details"]) + columns(["details"]))
    tab = write_question(ann, "See Order Details")
    expect previewed(tab) == ["Slow", "See Table_1"] and offers(tab) == ["Order Details"]
    free(tab, "Order Details")
    expect previewed(tab) == ["Slow", "See Order Column_1"] and offers(tab) == ["details"]
  })
}

test "a click that can't reach the server says so, and changes nothing" {
  play(() => {
    ann = joined("ann")
    tab = write_about_status(ann)
    tab.set_network(:offline)
    free(tab, "status")
    expect becomes_true(1m, () => said(tab).contains("wasn't freed. The server can't be reached"))
    tab.set_network(:ok)
    wait(1m)
    expect previewed(tab) == ["Slow", "table_1 is wrong"] and tab.count(css(".chip")) == 1
    expect saved_by(ann) == columns(["Status"])

    free(tab, "status")
    expect said(tab) == "Freed “status”. It's no longer saved."
  })
}

test "a follow-up can't free a name that its ticket lists, or one that's also a stand-in" {
  play(() => {
    ann = joined("ann")
    id = ask_about_patients(ann)
    saved = tables(["patients", "table_1"])
    save(ann, saved)
    tab = ann.open_tab("/tickets/{id}")
    tab.type("Follow up", "visits, table_1, column_1, patients")
    shown: List<Text> = ["table_2, table_3, word_1, table_1"]
    expect previewed(tab) == shown and offers(tab) == ["visits", "table_1", "patients"]
    (name, reason) = each(("visits", "list"), ("patients", "list"), ("table_1", "stand-ins"))
    free(tab, name)
    expect said(tab).starts_with("“{name}” wasn't freed.")
      and said(tab).contains("ticket's {reason}")
    expect previewed(tab) == shown and saved_by(ann) == saved
  })
}

test "nor one that another tab has only just sent" {
  play(() => {
    ann = joined("ann")
    id = ann.send(asking([], "Slow", "Hello"))
    save(ann, columns(["plan"]))
    tab = ann.open_tab("/tickets/{id}")
    tab.type("Follow up", "The plan")
    tab.set_network(:late_request(1s))
    free(tab, "plan")
    ann.send(Server.follow_ups.send(id, [], "plan", "column_1"))
    expect becomes_true(5s, () => said(tab).contains("already on this ticket's list"))
    expect previewed(tab) == ["The column_1"] and saved_by(ann) == columns(["plan"])
  })
}

test "a double click frees just one name, though the next takes its place" {
  play(() => {
    (ann, is_saved) = (joined("ann"), each(true, false))
    if is_saved { save(ann, columns(["plan", "dob"])) }
    tab = write_question(ann, "plan dob")
    if not is_saved { list_names(tab, "Columns", "plan, dob") }
    tab.double_click("Not private: plan")
    expect previewed(tab) == ["Slow", "plan column_1"]
  })
}

test "no name is freed while the text is on its way" {
  play(() => {
    (ann, eve) = (joined("ann"), engineer("eve"))
    tab = write_about_status(ann)
    tab.set_network(:late_request(1s))
    tab.click("Send to support")
    expect tab.is_disabled("Not private: status")
    wait(5s)
    expect read_by(eve, tab.address().trim_prefix("/tickets/")) == ["table_1 is wrong"]
    expect saved_by(ann) == columns(["Status"])
  })
}

// ## Undo

fn chips_in(tab: BrowserTab, kind: Kind) -> List<Text> {
  tab.texts(css(".multi-select:has(#names-{kind.stem}) .chip")).map(text => text.replace(" ×", ""))
}

test "Undo takes back one click at a time, latest first" {
  play(() => {
    ann = joined("ann")
    tab = free_query_and_version(ann)
    undo(tab)
    expect saved_by(ann) == tables(["patients"]) + columns(["dob", "version"])
    expect previewed(tab)
      == ["Slow query", "Since column_1 17 this QUERY is slow: SELECT column_2 FROM table_1;"]
    expect said(tab) == "Freed “query”. It's no longer saved."
    undo(tab)
    expect saved_by(ann) == tables(["patients"]) + columns(["dob", "version", "query"])
    expect previewed(tab) == all_hidden and said(tab) == "" and not tab.is_visible("Undo")
    expect read_by(engineer("eve"), send_question(tab)) == [all_hidden[1]]
  })
}

test "Undo puts a name back in its field and on the list, with the kind and spelling of each" {
  play(() => {
    (ann, is_saved) = (joined("ann"), each(true, false))
    tab = write_about_status(ann, is_saved: is_saved)
    free(tab, "status")
    if each(false, true) { list_names(tab, "Other names", "STATUS") }
    list_names(tab, "Columns", "ssn")
    undo(tab)
    expect Kind.all.map(kind => chips_in(tab, kind)) == [["status"], ["ssn"], []]
    expect saved_by(ann) == if is_saved { columns(["Status"]) } else { [] }
    expect previewed(tab) == ["Slow", "table_1 is wrong"]
  })
}

test "a name that came from an earlier ticket is freed for the new one alone, time after time" {
  play(() => {
    ann = joined("ann")
    id = ask_about_patients(ann)
    save(ann, tables(["visits"]))
    tab = ann.open_tab("/new?like={id}")
    tab.type("Question", "visits, patients")
    for _ in 0..2 {
      wait(1s)
      free(tab, "visits")
      expect previewed(tab) == ["visits, table_1"] and saved_by(ann).is_empty()
      expect listed_on(ann, id).has("visits")
      undo(tab)
      expect chips_in(tab, :of_table) == ["visits", "patients"]
      expect saved_by(ann) == tables(["visits"])
    }
  })
}

test "Undo doesn't save a name that another tab had already removed" {
  play(() => {
    ann = joined("ann")
    tab = write_about_status(ann)
    tab.set_network(:late_request(1s))
    free(tab, "status")
    ann.send(Server.saved_names.remove("Status"))
    expect becomes_true(5s, () => said(tab) == "Freed “status”.")
    undo(tab)
    expect chips_in(tab, :of_table) == ["status"] and saved_by(ann).is_empty()
  })
}

test "a click and its Undo each count once, whatever the network does" {
  play(() => {
    ann = joined("ann")
    tab = write_about_status(ann)
    tab.set_network(each(:lost_request(1), :lost_reply(1), :repeat(20s), :late_request(20s)))
    free(tab, "status")
    expect becomes_true(10s, () => said(tab) == "Freed “status”. It's no longer saved.")
    tab.set_network(each(:ok, :lost_reply(1)))
    undo(tab)
    wait(45s)
    expect chips_in(tab, :of_table) == ["status"] and saved_by(ann) == columns(["Status"])
    expect not tab.is_visible("Undo")
  })
}

test "an Undo that can't reach the server says so, changes nothing and is still offered" {
  play(() => {
    ann = joined("ann")
    tab = write_about_status(ann)
    free(tab, "status")
    tab.set_network(:offline)
    undo(tab)
    expect becomes_true(
      1m,
      () => said(tab).contains("wasn't put back. The server can't be reached"),
    )
    expect tab.count(css(".chip")) == 0 and saved_by(ann).is_empty()
    tab.set_network(:ok)
    undo(tab)
    expect chips_in(tab, :of_table) == ["status"] and saved_by(ann) == columns(["Status"])
  })
}

test "Undo says that the list is full, and works once there's room" {
  set_time_limit(2m)
  play(() => {
    ann = joined("ann")
    save(ann, numbered(10_000))
    tab = write_question(ann, "c7 is slow")
    free(tab, "c7")
    save(ann, columns(["x1"]))
    undo(tab)
    expect said(tab).contains("“c7” wasn't put back. Your list of saved names is full.")
    expect previewed(tab) == ["Slow", "c7 is slow"]
    ann.send(Server.saved_names.remove("x1"))
    undo(tab)
    expect previewed(tab) == ["Slow", "column_1 is slow"] and said(tab) == ""
  })
}

test "Undo outlasts the preview and a send that's refused, but not a visit to another screen" {
  play(() => {
    ann = joined("ann")
    id = ann.send(asking([], "Slow", "Hello"))
    save(ann, columns(["plan", "query"]))
    (address, field, button) = each(
      ("/new", "Question", "Send to support"),
      ("/tickets/{id}", "Follow up", "Send follow-up"),
    )
    tab = ann.open_tab(address)
    tab.type(field, "plan query")
    free(tab, "plan")
    free(tab, "query")
    tab.paste(field, "x".repeat(limits.max_body))
    tab.click(button)
    expect previewed(tab).is_empty() and tab.is_visible("Write up to 20,000 characters.")
    tab.type(field, "")
    undo(tab)
    expect saved_by(ann) == columns(["query"]) and tab.is_visible("Undo")

    tab.click("Saved names")
    tab.back()
    expect tab.address() == address and not tab.is_visible("Undo")
  })
}

test "a text that's sent while a click or an Undo is on its way goes as it was previewed, or not at all" {
  play(() => {
    (ann, eve) = (joined("ann"), engineer("eve"))
    id = ann.send(asking([], "Slow", "Hello"))
    save(ann, columns(["plan"]))
    tab = ann.open_tab("/tickets/{id}")
    tab.type("Follow up", "The plan")
    is_undoing = each(false, true)
    if is_undoing { free(tab, "plan") }
    tab.set_network(:late_request(1s))
    if is_undoing { undo(tab) } else { free(tab, "plan") }
    tab.click("Send follow-up")
    wait(5s)
    expect tab.has_text(css(".form-error"), "Check the preview") and read_by(eve, id) == ["Hello"]
    expect previewed(tab) == [if is_undoing { "The column_1" } else { "The plan" }]
  })
}
