import calls { ExportCall, Seen }
import test_tabs { BrowserTab, css }
import server/scenarios { TestClient, anonymous, kill, start, wait }
import ./account { joined, signed_in }
import ./call_helpers { ask_about_patients }
import ./ending
import ./main { play }
import ./page_helpers { guesses, list_names, previewed, warnings }
import ./tickets

test "a question is saved with stand-ins, and only once if it's sent again after a crash"
    with scenarios {
  play(() => {
    ann = joined("ann")
    same_call = ann.with_header("idempotency-key", "k1")
    id = ask_about_patients(same_call)
    kill()
    start([])
    expect ask_about_patients(same_call) == id
    expect ann.send(Server.tickets.mine()).map(row => row.subject) == ["patients is slow"]

    ticket = ann.send(Server.tickets.one(id))
    expect ticket.subject == "table_1 is slow" and ticket.status is :needs_reply
    expect ticket.entries.map(entry => entry.body) == ["SELECT column_1 FROM table_1;"]
    expect ticket.glossary?.restore("column_1 table_1 table_2") == "hiv_status patients table_2"
  })
}

test "a question that wouldn't go out as it was previewed isn't saved" with scenarios {
  play(() => {
    ann = joined("ann")
    question = Question { topic: :other, urgency: :low, names: [], subject: "a", body: "b" }
    for shown in [
      Preview { subject: "table_1", body: "b" },
      Preview { subject: "a", body: "table_1" },
    ] {
      expect ann.send(Server.opening.open(question, shown)) fails e
        and e.message.contains("Check the preview")
    }

    expect ann.send(Server.tickets.mine()).is_empty()
  })
}

test "only a customer opens a ticket, and only they can read it as theirs" with scenarios {
  play(() => {
    (ann, bo, admin) = (joined("ann"), joined("bo"), signed_in("admin"))
    id = ask_about_patients(ann)
    expect ask_about_patients(admin) fails e and e.message == "Only customers can open tickets."
    expect ask_about_patients(anonymous()) fails e and e.kind is :signed_out
    for other in [bo, admin] {
      expect other.send(Server.tickets.one(id)) fails e and e.kind is :not_found
      expect other.send(Server.tickets.mine()).is_empty()
    }
  })
}

test "a customer can have fifty tickets open" with scenarios {
  play(() => {
    ann = joined("ann")
    for _ in 0..50 { _ = ask_about_patients(ann) }
    expect ask_about_patients(ann) fails e and e.message.contains("You have 50 open tickets")
    _ = ask_about_patients(joined("bo"))
    ann.send(Server.ending.close(ann.send(Server.tickets.mine())[0].id, Seen.of(1)))
    _ = ask_about_patients(ann)
  })
}

// ## Through the page

test "a customer previews a question, and nothing is sent until they send it"
    with scenarios, test_tabs {
  play(() => {
    ann = joined("ann")
    tab = ann.open_tab("/")
    tab.click("Ask a question")
    tab.type("Subject", "Why is Patients slow?")
    tab.type("Question", "SELECT dob FROM clinic.patients, patients_old, table_1;")
    expect tab.is_visible("Nothing is replaced")

    list_names(tab, "Tables", "clinic.patients")
    list_names(tab, "Columns", "dob, ssn")
    tab.press_in("Subject", "enter")
    expect previewed(tab)
      == ["Why is Table_2 slow?", "SELECT column_1 FROM name_1.table_2, patients_old, table_1;"]
    expect tab.is_visible("4 replacements")
    expect ann.send(Server.tickets.mine()).is_empty()

    tab.type("Topic", "error")
    tab.type("Urgency", "urgent")
    tab.click("Send to support")
    expect tab.texts(css("h1")) == ["Why is Patients slow?"]
    ticket = ann.send(Server.tickets.one(ann.send(Server.tickets.mine())[0].id))
    expect ticket.entries[0].body == "SELECT column_1 FROM name_1.table_2, patients_old, table_1;"
    expect ticket.topic is :error and ticket.urgency is :urgent
  })
}

test "a blank question, or a name that can't be hidden, is explained and isn't sent"
    with scenarios, test_tabs {
  play(() => {
    ann = joined("ann")
    tab = ann.open_tab("/new")
    tab.click("Send to support")
    expect tab.is_visible("Enter a subject of up to 150 characters.")
    tab.type("Subject", "Slow")
    tab.type("Question", "It's slow.")
    list_names(tab, "Tables", "x".repeat(129))
    tab.click("Send to support")
    expect tab.has_text(css(".form-error"), "can't be a name")
    expect ann.send(Server.tickets.mine()).is_empty()
  })
}

test "a ticket is opened once, whatever the network does" with scenarios, test_tabs {
  play(() => {
    ann = joined("ann")
    tab = ann.open_tab("/new")
    tab.type("Subject", "Slow")
    tab.type("Question", "It's slow.")
    tab.set_network(each(:lost_request(1), :lost_reply(1), :repeat(5s)))
    tab.click("Send to support")
    wait(45s)
    [only] = ann.send(Server.tickets.mine()) else panic("there should be one ticket")
    expect tab.address() == "/tickets/{only.id}"
  })
}

test "a word that would give a name away is pointed out, and one press hides it"
    with scenarios, test_tabs {
  play(() => {
    tab = joined("ann").open_tab("/new")
    tab.click("Try an example")
    expect warnings(tab) == ["idx_lab_results_taken"]
    expect guesses(tab) == ["patient_ref", "taken_at"]
    tab.click("Hide idx_lab_results_taken")
    tab.click("Hide all 2")
    expect tab.count(css(".hints")) == 0
    expect previewed(tab)[1].contains("JOIN table_2 r ON r.column_3 = p.id")
    expect previewed(tab)[1].contains("We have name_1, but")
  })
}

test "a question that's too long says so at once" with scenarios, test_tabs {
  play(() => {
    tab = joined("ann").open_tab("/new")
    tab.paste("Question", "é".repeat(20_000))
    expect tab.is_visible("Nothing is replaced")
    tab.paste("Question", "é")
    expect tab.is_visible("That's 20,001 characters, and one message holds 20,000.")
  })
}
