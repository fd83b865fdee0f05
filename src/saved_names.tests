import tasks
import test_tabs { BrowserTab, css }
import server/scenarios { TestClient, anonymous, becomes_true, kill, set_disk_fault, start }
import ../share/names { columns, tables }
import ./account { joined, signed_in }
import ./call_helpers { ask_about_patients, numbered, save, saved_by }
import ./ending
import ./main { play }
import ./page_helpers { list_names }
import ./people { invited }

with scenarios, test_tabs

test "a saved name keeps its kind, and lasts until it's removed" {
  play(() => {
    ann = joined("ann")
    expect ann.send(Server.saved_names.add(tables(["patients", "visits", "Visits"]))) == 2
    expect ann.send(Server.saved_names.add(columns(["PATIENTS", "dob"]))) == 1
    ann.send(Server.saved_names.remove("visits"))
    kill()
    start([])
    expect saved_by(ann) == tables(["patients"]) + columns(["dob"])

    expect ann.send(Server.saved_names.remove_all(Seen.of(1))) fails e
      and e.message.contains("have changed")
    ann.send(Server.saved_names.remove_all(Seen.of(2)))
    expect saved_by(ann).is_empty()
  })
}

test "the list holds 10,000 names, and an addition that would pass that is refused whole" {
  set_time_limit(2m)
  play(() => {
    ann = joined("ann")
    save(ann, numbered(9_999))
    expect save(ann, columns(["x1", "x2"])) fails e and e.message == limits.too_many_saved_names
    expect saved_by(ann) == numbered(9_999)
    save(ann, columns(["C1", "x1"]))
    expect saved_by(ann) == numbered(9_999) + columns(["x1"])
  })
}

test "of three additions at once, two take the last two places and neither is lost" {
  set_time_limit(2m)
  play(() => {
    ann = joined("ann")
    save(ann, numbered(9_998))
    set_disk_fault(:slow(50ms))
    added = columns(["x1", "x2", "x3"])
    statuses = tasks.map_index(3, at => ann.post_call(Server.saved_names.add([added[at]])).status())
    saved = saved_by(ann)
    expect saved.size == 10_000
    expect statuses.map(status => status < 300) == added.map(name => saved.has(name))
  })
}

test "each customer has a list of their own, and staff have none" {
  play(() => {
    (ann, bo, admin) = (joined("ann"), joined("bo"), signed_in("admin"))
    save(ann, tables(["patients"]))
    expect saved_by(bo).is_empty() and saved_by(admin).is_empty()
    expect saved_by(anonymous()) fails e and e.kind is :signed_out
    expect save(admin, tables(["patients"])) fails e and e.kind is :forbidden
    expect bo.send(Server.saved_names.add(tables(["patients"]))) == 1
    bo.send(Server.saved_names.remove("patients"))
    bo.send(Server.saved_names.remove_all(Seen.of(0)))
    expect saved_by(ann) == tables(["patients"])
  })
}

test "a customer who is made an engineer loses sight of their list, and can't change it" {
  play(() => {
    ((ann, ann_id), admin) = (invited("ann"), signed_in("admin"))
    save(ann, tables(["patients"]))
    admin.send(Server.people.set_role(ann_id, each(:engineer, :admin)))
    expect saved_by(ann).is_empty()
    expect save(ann, tables(["patients"])) fails e and e.kind is :forbidden
    for call in [Server.saved_names.remove("patients"), Server.saved_names.remove_all(Seen.of(0))] {
      expect ann.send(call) fails e and e.kind is :forbidden
    }

    expect ann.send(Server.saved_names.free("patients", none)) fails e and e.kind is :forbidden
    expect ann.send(Server.saved_names.put_back(tables(["visits"])[0])) fails e
      and e.kind is :forbidden

    admin.send(Server.people.set_role(ann_id, :customer))
    expect saved_by(ann) == tables(["patients"])
  })
}

test "freeing a name gives it as it was saved, and putting it back restores that" {
  play(() => {
    ann = joined("ann")
    (status, others) = (columns(["Status"])[0], tables(["status code", "statuses"]))
    save(ann, others + [status])
    expect ann.send(Server.saved_names.free("STATUS", none)) == status
    expect ann.send(Server.saved_names.free("STATUS", none)) is none
    expect saved_by(ann) == others

    if each(false, true) { save(ann, tables(["status"])) }
    ann.send(Server.saved_names.put_back(status))
    expect saved_by(ann) == others + [status]
  })
}

test "a name isn't freed for a ticket that lists it or has it as a stand-in" {
  play(() => {
    (ann, bo) = (joined("ann"), joined("bo"))
    id = ask_about_patients(ann)
    saved = tables(["VISITS", "Table_1"])
    for customer in [copy ann, copy bo] { save(customer, saved) }
    expect ann.send(Server.saved_names.free("VISITS", id)) fails e
      and e.message.contains("already on this ticket's list")
    expect ann.send(Server.saved_names.free("Table_1", id)) fails e
      and e.message.contains("stand-ins")
    expect saved_by(ann) == saved

    // Someone else learns nothing of the ticket by naming it.
    for name in saved {
      expect bo.send(Server.saved_names.free(name.text, id)) == name
    }
  })
}

test "of two tabs that free a name at once only one gets it, and only one name takes its place" {
  set_time_limit(2m)
  play(() => {
    ann = joined("ann")
    save(ann, numbered(10_000))
    set_disk_fault(:slow(50ms))
    freed = tasks.map_index(2, _ => ann.post_call(Server.saved_names.free("c7", none)))
    expect freed.count(reply => reply.contains("c7")) == 1

    rivals = columns(["c7", "x1", "x2"])
    statuses = tasks.map_index(3, at => match at {
      1 => ann.post_call(Server.saved_names.add([rivals[at]])).status()
      else => ann.post_call(Server.saved_names.put_back(rivals[at])).status()
    })

    saved = saved_by(ann)
    expect saved.size == 10_000
    expect statuses.map(status => status < 300) == rivals.map(name => saved.has(name))
  })
}

// ## Through the page

fn rows_in(tab: BrowserTab) -> List<Text> { tab.texts(css(".kept td:not(:last-child)")) }

test "a customer adds names as on a ticket, searches them, and removes one and then all" {
  play(() => {
    ann = joined("ann")
    tab = ann.open_tab("/")
    tab.click("Saved names")
    expect tab.is_visible("You've saved no names.") and not tab.is_visible("Remove all")
    list_names(tab, "Columns", "Amount (incl. VAT), patients.dob")
    tab.click("Save names")
    expect tab.is_visible("Saved 3 new names.") and tab.count(css(".chip")) == 0
    list_names(tab, "Other names", "DOB, clinic")
    tab.click("Save names")
    expect tab.is_visible("Saved 1 new name.") and tab.is_visible("4 of 10,000 names")
    expect rows_in(tab) == [
      "Amount (incl. VAT)", "Columns", "clinic", "Other names", "dob", "Columns", "patients",
      "Tables",
    ]

    tab.type("Search saved names", "PAT")
    expect becomes_true(1s, () => rows_in(tab) == ["patients", "Tables"])
    expect tab.address() == "/names"
    tab.click("Remove patients")
    expect saved_by(ann).map(name => name.text) == ["Amount (incl. VAT)", "dob", "clinic"]
    tab.click("Remove all")
    tab.click("Remove them")
    expect saved_by(ann).is_empty() and tab.is_visible("0 of 10,000 names")
  })
}

test "nothing is saved while one of the typed names can't be a name, and the typing stays" {
  play(() => {
    ann = joined("ann")
    tab = ann.open_tab("/names")
    list_names(tab, "Tables", "patients, {"x".repeat(129)}")
    tab.click("Save names")
    expect tab.has_text(css(".form-error"), "can't be a name")
    expect saved_by(ann).is_empty() and tab.count(css(".chip")) == 2
    tab.click("Tickets")
    expect tab.address() == "/names"
  })
}

test "one button saves a ticket's names, which outlast the ticket's own, as the page says" {
  play(() => {
    ann = joined("ann")
    save(ann, columns(["Visits"]))
    id = ask_about_patients(ann)
    ann.send(Server.ending.close(id, Seen.of(1)))
    tab = ann.open_tab("/tickets/{id}")
    tab.click("Save these names")
    expect tab.is_visible("Saved 2 new names.")
    for (button, accept) in [("Erase my names", "Erase them"), ("Delete ticket", "Delete it")] {
      tab.click(button)
      expect tab.has_text(css("dialog"), "Your saved names stay on their list.")
      tab.click(accept)
      expect saved_by(ann) == columns(["Visits"]) + tables(["patients"]) + columns(["hiv_status"])
    }
  })
}

test "an open list goes from the screen when its customer is made an engineer" {
  play(() => {
    (ann, ann_id) = invited("ann")
    save(ann, tables(["patients"]))
    tab = ann.open_tab("/names")
    expect tab.is_visible("patients")
    signed_in("admin").send(Server.people.set_role(ann_id, :engineer))
    expect becomes_true(15s, () => tab.is_visible("Only customers have saved names."))
    expect not tab.screen().contains("patients")
  })
}
