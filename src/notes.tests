import test_tabs { css }
import server/scenarios
import ./account { joined }
import ./call_helpers { ask_about_patients, engineer, replying }
import ./main { play }

test "a note is shown to engineers where it was written, and never to the customer"
    with scenarios, test_tabs {
  play(() => {
    (ann, eve) = (joined("ann"), engineer("eve"))
    id = ask_about_patients(ann)
    tab = engineer("fay").open_tab("/queue/{id}")
    tab.type("Your reply", "Half of a reply")
    tab.click("Internal note")
    expect tab.value("Your note") == ""
    tab.type("Your note", "Probably bug 4411.")
    tab.click("Add note")
    expect tab.is_visible("Needs a reply")
    tab.click("Reply")
    expect tab.value("Your reply") == "Half of a reply"

    eve.send(replying(eve, id, "Please upgrade."))
    eve.send(Server.notes.add(id, "It was."))
    desk = eve.open_tab("/queue/{id}")
    expect desk.texts(css(".message .prose"))
      == ["Probably bug 4411.", "Please upgrade.", "It was."]
    expect desk.texts(css(".message .badge"))
      == ["Customer", "Internal note", "Support", "Internal note"]

    theirs = ann.open_tab("/tickets/{id}")
    expect theirs.count(css(".message")) == 2 and not theirs.received_text().contains("bug 4411")
    expect ann.send(Server.notes.list(id)) fails e and e.kind is :forbidden
    expect ann.send(Server.notes.add(id, "Hello")) fails e and e.kind is :forbidden
  })
}
