// A customer's screens.
import test_tabs { css, open_tab }
import server/scenarios { anonymous, wait }
import ../share/names { tables }
import ./account { join_by_form, joined }
import ./call_helpers { ask_about_patients, asking, engineer, replying }
import ./ending
import ./main { play }
import ./page_helpers { previewed }

test "a new customer has no tickets, and a sign-out clears every tab" with scenarios, test_tabs {
  play(() => {
    tab = open_tab("/")
    join_by_form(tab, "ann")
    expect tab.is_visible("You have no tickets yet.")
    open_tab("/").click("Sign out")
    expect tab.is_visible("Sign in") and not tab.is_visible("Your tickets")
    expect anonymous().send(Server.tickets.mine()) fails e and e.kind is :signed_out
  })
}

test "a customer reads their ticket with their own names, or as engineers do"
    with scenarios, test_tabs {
  play(() => {
    ann = joined("ann")
    _ = ask_about_patients(ann)
    tab = ann.open_tab("/")
    tab.click("patients is slow")
    expect tab.texts(css("h1")) == ["patients is slow"] and tab.is_visible("Waiting for support")
    expect tab.has_text(css(".message"), "SELECT hiv_status FROM patients;")
    expect tab.texts(css(".glossary td"))
      == ["patients", "table_1", "hiv_status", "column_1", "visits", "not used yet"]

    tab.click("Copy the whole message")
    expect tab.copied() == "SELECT hiv_status FROM patients;"

    tab.click("As engineers see it")
    expect tab.texts(css("h1")) == ["table_1 is slow"]
    tab.click("Copy the whole message")
    expect tab.copied() == "SELECT column_1 FROM table_1;"
  })
}

test "someone else's ticket looks like one that doesn't exist" with scenarios, test_tabs {
  play(() => {
    for id in [ask_about_patients(joined("ann")), "2222-2222"] {
      tab = joined("bo-{id}").open_tab("/tickets/{id}", browser: id)
      expect tab.texts(css("h1")) == ["You have no such ticket. It may have been deleted."]
    }
  })
}

test "a new question can start with the names of one's own earlier ticket"
    with scenarios, test_tabs {
  play(() => {
    ann = joined("ann")
    id = ask_about_patients(ann)
    tab = ann.open_tab("/tickets/{id}")
    tab.click("Ask another question with these names")
    tab.type("Question", "SELECT hiv_status FROM visits, patients")
    expect previewed(tab) == ["SELECT column_1 FROM table_1, table_2"]
    expect joined("bo").send(Server.tickets.names_from(id)) is none
    ann.send(Server.ending.delete(id))
    expect ann.open_tab("/new?like={id}").has_text(css(".alert"), "are no longer here")
  })
}

test "a customer's list has each ticket in its own names, with the latest activity first"
    with scenarios, test_tabs {
  play(() => {
    (ann, eve) = (joined("ann"), engineer("eve"))
    first = ask_about_patients(ann)
    wait(1h)
    second = ann.send(asking(tables(["wards"]), "wards is slow", "Hello"))
    _ = ask_about_patients(joined("bo"))
    wait(2h)
    eve.send(replying(eve, first, "Hello"))
    expect ann.open_tab("/").texts(css("tbody td")) == [
      "patients is slow", "Answered", "Slow query", first, "now",
      "wards is slow", "Waiting for support", "Slow query", second, "2 hours ago",
    ]
  })
}
