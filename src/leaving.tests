// What someone has typed isn't lost unless they agree to that.
import test_tabs { BrowserTab }
import server/scenarios { wait }
import ./account { joined }
import ./desk { engineer }
import ./ending
import ./main { play }
import ./opening { ask_about_patients, list_names }

test "a customer who has only listed names is asked before they leave" with scenarios, test_tabs {
  play(() => {
    tab = joined("ann").open_tab("/new")
    list_names(tab, "Tables", "patients, visits")
    tab.click("Tickets")
    expect tab.address() == "/new"
  })
}

test "an engineer is asked before they leave a reply that's behind a note"
    with scenarios, test_tabs {
  play(() => {
    id = ask_about_patients(joined("ann"))
    tab = engineer("eve").open_tab("/queue/{id}")
    tab.type("Your reply", "A long answer")
    tab.click("Internal note")
    tab.click("Queue")
    expect tab.address() == "/queue/{id}"
  })
}

test "a question stays if the ticket whose names it began with is deleted"
    with scenarios, test_tabs {
  play(() => {
    ann = joined("ann")
    id = ask_about_patients(ann)
    tab = ann.open_tab("/new?like={id}")
    tab.type("Subject", "Still slow")
    tab.type("Question", "FROM visits")
    ann.send(Server.ending.delete(id))
    wait(20s)
    tab.click("Send to support")
    tab.click("As engineers see it")
    expect tab.is_visible("FROM table_1")
  })
}
