// Saved names in questions and follow-ups.
import calls { Seen }
import tasks
import test_tabs { BrowserTab, css }
import server/scenarios { TestClient, becomes_true, kill, set_disk_fault, start, wait }
import ../share/limits
import ../share/names { PrivateName, columns, tables }
import ./account { joined }
import ./call_helpers {
  asking, clinic_names, engineer, listed_on, numbered, read_by, replying, save, saved_by,
}
import ./desk
import ./ending
import ./follow_ups
import ./main { play }
import ./opening { Preview, Question }
import ./page_helpers { list_names, previewed, send_question, warnings, write_question }
import ./saved_names
import ./tickets

with scenarios, test_tabs

fn follow_up(tab: BrowserTab, body: Str) {
  tab.type("Follow up", body)
  tab.click("Send follow-up")
}

// Presses the button, and makes a change that reaches the server first.
fn send_late(tab: BrowserTab, button: Str, change: fn()) {
  tab.set_network(:late_request(2s))
  tab.click(button)
  change()
  wait(4s)
}

test "saved names that are replaced join the ticket's list, and stay when they're no longer saved" {
  play(() => {
    (ann, eve) = (joined("ann"), engineer("eve"))
    save(ann, clinic_names())
    tab = write_question(
      ann,
      "SELECT dob FROM clinic.patients ORDER BY date; -- uses patients_dob_idx",
    )
    expect tab.has_text(
      css(".saved-count"),
      "10 saved names apply here too. Sending this adds 4 to",
    )
    id = send_question(tab)
    expect read_by(eve, id) == ["SELECT column_1 FROM name_1.table_1 ORDER BY date; -- uses name_2"]
    expect listed_on(ann, id) == ["clinic", "dob", "patients", "patients_dob_idx"]

    eve.send(replying(eve, id, "REINDEX INDEX name_2;"))
    expect becomes_true(15s, () => tab.count(css(".from-support")) == 1)
    expect tab.has_text(css(".from-support"), "REINDEX INDEX patients_dob_idx;")
    wait(1s)
    tab.click(css(".from-support button[aria-label='Copy the whole message']"))
    expect tab.copied() == "REINDEX INDEX patients_dob_idx;"

    for text in ["dob", "age"] { ann.send(Server.saved_names.remove(text)) }
    expect becomes_true(15s, () => tab.has_text(css(".saved-count"), "8 saved names apply"))
    follow_up(tab, "dob, age and ssn")
    expect read_by(eve, id)[2] == "column_1, age and column_2"

    ann.send(Server.ending.close(id, Seen.of(3)))
    ann.send(Server.ending.erase_names(id))
    kill()
    start([])
    expect saved_by(ann) == clinic_names().filter(name => name.text != "dob" and name.text != "age")
  })
}

test "a saved name that looks like a stand-in leaves no trace, and nobody else's names apply" {
  play(() => {
    (ann, bo, eve) = (joined("ann"), joined("bo"), engineer("eve"))
    save(ann, tables(["patients"]) + columns(["dob", "column_1"]))
    tab = write_question(ann, "SELECT dob FROM patients;")
    id = send_question(tab)
    tab.type("Follow up", "and column_1?")
    expect tab.count(css(".alert")) == 0
    tab.click("Send follow-up")
    expect read_by(eve, id) == ["SELECT column_1 FROM table_1;", "and column_2?"]
    expect tab.has_text(css(".thread"), "SELECT dob FROM patients;")
    expect tab.texts(css(".prose")) == ["and column_1?"]

    other = write_question(bo, "SELECT dob FROM patients;")
    expect other.has_text(css(".saved-count"), "No saved names apply.")
    expect read_by(eve, send_question(other)) == ["SELECT dob FROM patients;"]
  })
}

test "a question whose preview is out of date is refused, and the page catches up" {
  play(() => {
    (ann, eve) = (joined("ann"), engineer("eve"))
    tab = write_question(ann, "prognosis is slow")
    expect tab.is_visible("Nothing is replaced")
    send_late(tab, "Send to support", () => save(ann, columns(["prognosis"])))
    expect tab.has_text(css(".form-error"), "Check the preview")
    expect ann.send(Server.tickets.mine()).is_empty()
    expect tab.value("Question") == "prognosis is slow"
    expect previewed(tab) == ["Slow", "column_1 is slow"]

    send_late(tab, "Send to support", () => save(ann, columns(["unrelated"])))
    expect read_by(eve, tab.address().trim_prefix("/tickets/")) == ["column_1 is slow"]
  })
}

test "an open preview follows a name that's saved in another tab" {
  play(() => {
    ann = joined("ann")
    tab = write_question(ann, "prognosis is slow")
    other = ann.open_tab("/names")
    list_names(other, "Columns", "prognosis")
    other.click("Save names")
    expect becomes_true(15s, () => previewed(tab) == ["Slow", "column_1 is slow"])
  })
}

test "a follow-up whose preview is out of date is refused, whether a name was saved or removed" {
  play(() => {
    (ann, eve) = (joined("ann"), engineer("eve"))
    id = ann.send(asking([], "Slow", "Hello"))
    save(ann, columns(["dob"]))
    tab = ann.open_tab("/tickets/{id}")
    is_saving = each(true, false)
    tab.type("Follow up", "dob, ssn")
    send_late(tab, "Send follow-up", () => {
      if is_saving {
        save(ann, columns(["ssn"]))
      } else {
        ann.send(Server.saved_names.remove("dob"))
      }
    })

    sent: Text = if is_saving { "column_1, column_2" } else { "dob, ssn" }
    expect tab.has_text(css(".form-error"), "Check the preview") and read_by(eve, id) == ["Hello"]
    expect tab.value("Follow up") == "dob, ssn" and previewed(tab) == [sent]
    tab.click("Send follow-up")
    expect read_by(eve, id) == ["Hello", sent]
  })
}

test "of a question and the removal of its name at once, the question is hidden or refused" {
  play(() => {
    (ann, eve) = (joined("ann"), engineer("eve"))
    set_disk_fault(:slow(50ms))
    var outcomes = Set<Bool>()
    for delay in [0ms, 20ms, 40ms, 100ms] {
      save(ann, columns(["dob"]))
      question = asking([], "Slow", "dob", saved: columns(["dob"]))
      replies = tasks.map_index(2, at => {
        wait(if at == 0 { delay } else { 30ms })
        if at == 0 {
          ann.post_call(question)
        } else {
          ann.post_call(Server.saved_names.remove("dob"))
        }
      })

      id = question.result_in(replies[0].body)
      expect if id is some(it) {
        listed_on(ann, it) == ["dob"] and read_by(eve, it) == ["column_1"]
      } else {
        replies[0].contains("Check the preview")
      }

      outcomes.add(id is none)
    }

    expect outcomes.size == 2
  })
}

test "saving a name changes nothing that was sent, and using it then counts as listing it late" {
  play(() => {
    (ann, eve) = (joined("ann"), engineer("eve"))
    id = ann.send(asking([], "Slow", "We added Referrals to night\n shifts and day wards."))
    before = (ann.send(Server.tickets.one(id)), eve.send(Server.desk.ticket(id)))
    save(ann, tables(["referrals", "night shifts", "day shifts", "beds"]))
    expect (ann.send(Server.tickets.one(id)), eve.send(Server.desk.ticket(id))) == before

    tab = ann.open_tab("/tickets/{id}")
    tab.type("Follow up", "beds, day shifts")
    expect tab.count(css(".alert")) == 0
    tab.type("Follow up", "beds, referrals")
    expect tab.has_text(css(".alert"), "Engineers can already read Referrals earlier")
    tab.type("Follow up", "night shifts, referrals")
    expect tab.has_text(css(".alert"), "Engineers can already read Referrals, night shifts earlier")
    tab.click("Send follow-up")
    expect read_by(eve, id) == [before.1.entries[0].body, "table_1, table_2"]
  })
}

test "both previews warn of a saved name that's set off inside a longer word" {
  play(() => {
    ann = joined("ann")
    save(ann, clinic_names())
    written = "The average of patients_1 and max_age"
    tab = write_question(ann, written)
    expect warnings(tab) == ["patients_1", "max_age"]
    expect tab.count(css(".others")) == 0
    _ = send_question(tab)
    tab.type("Follow up", written)
    expect warnings(tab) == ["patients_1", "max_age"]
  })
}

fn with_patients_and_dob() -> TestClient {
  ann = joined("ann")
  save(ann, tables(["patients"]) + columns(["dob"]))
  ann
}

test "a saved name after an escape in a pasted log is warned of, and can be hidden" {
  play(() => {
    log = `{"sql":"SELECT\n\tdob\nFROM\n\tpatients"}`
    tab = write_question(with_patients_and_dob(), log)
    expect previewed(tab) == ["Slow", log] and warnings(tab) == ["tdob", "tpatients"]
    tab.click("Hide tdob")
    tab.click("Hide tpatients")
    expect read_by(engineer("eve"), send_question(tab))
      == [`{"sql":"SELECT\n\column_1\nFROM\n\column_2"}`]
    expect tab.texts(css(".message .prose")) == [log]
  })
}

test "only an escape sets it off, and a word that came earlier doesn't stop the warning" {
  play(() => {
    tab = write_question(with_patients_and_dob(), "inpatients and tdob")
    expect warnings(tab).is_empty()
    tab.type("Question", `tdob, then \tdob`)
    expect warnings(tab) == ["tdob"]
    _ = send_question(tab)
    tab.type("Follow up", `FROM\r\npatients`)
    expect warnings(tab) == ["npatients"]
  })
}

test "a ticket's own kind for a saved name wins" {
  play(() => {
    ann = joined("ann")
    save(ann, columns(["patients"]))
    tab = write_question(ann, "FROM patients")
    list_names(tab, "Tables", "PATIENTS")
    expect tab.texts(css(".saved-count")) == ["1 saved name applies here too. Manage saved names"]
    expect read_by(engineer("eve"), send_question(tab)) == ["FROM table_1"]
  })
}

test "a question may use 500 saved names, but not 501" {
  set_time_limit(2m)
  play(() => {
    ann = joined("ann")
    save(ann, numbered(10_000))
    written = numbered(501).map(name => Text(name.text))
    tab = write_question(ann, written.join(" "))
    expect tab.texts(css(".alert")) == [limits.too_much_to_hide]
    tab.click("Send to support")
    expect tab.texts(css(".form-error")) == [limits.too_much_to_hide]

    // The server refuses it too, with the preview that it would have had.
    body = written.join(" ")
    question = Question { topic: :other, urgency: :low, names: [], subject: "Slow", body }
    shown = Preview { subject: "Slow", body: body.replace("c", "column_") }
    expect ann.send(Server.opening.open(question, shown)) fails e
      and e.message == limits.too_much_to_hide

    id = send_question(write_question(ann, written[..500].join(" ")))
    expect listed_on(ann, id).size == 500
    expect ann.send(Server.follow_ups.send(id, [], "c501", "column_501")) fails e
      and e.message == limits.too_much_to_hide
  })
}
