// What someone has typed isn't lost unless they agree to that.
import calls { Seen }
import test_tabs { BrowserTab }
import server/scenarios { wait }
import ../share/names { tables }
import ./account { joined }
import ./call_helpers { ask_about_patients, engineer, following_up }
import ./ending
import ./main { play }
import ./page_helpers { list_names }

test "a customer who has only listed names is asked before they leave" with scenarios, test_tabs {
  play(() => {
    tab = joined("ann").open_tab("/new")
    list_names(tab, "Tables", "patients, visits")
    tab.click("Tickets")
    expect tab.address() == "/new"
  })
}

test "an engineer is asked before they leave a reply that's behind a note"
    with scenarios, test_tabs {
  play(() => {
    id = ask_about_patients(joined("ann"))
    tab = engineer("eve").open_tab("/queue/{id}")
    tab.type("Your reply", "A long answer")
    tab.click("Internal note")
    tab.click("Queue")
    expect tab.address() == "/queue/{id}"
  })
}

test "a question stays if the ticket whose names it began with is deleted"
    with scenarios, test_tabs {
  play(() => {
    ann = joined("ann")
    id = ask_about_patients(ann)
    tab = ann.open_tab("/new?like={id}")
    tab.type("Subject", "Still slow")
    tab.type("Question", "FROM visits")
    ann.send(Server.ending.delete(id))
    wait(20s)
    tab.click("Send to support")
    tab.click("As engineers see it")
    expect tab.is_visible("FROM table_1")
  })
}

// Each field that can be written in, with what's pressed before and after that.
table Place    | screen: Str | before: Str         | field: Str    | after: Str {
  tables       | "new"       | ""                  | "Tables"      | ""
  columns      | "new"       | ""                  | "Columns"     | ""
  others       | "new"       | ""                  | "Other names" | ""
  subject      | "new"       | ""                  | "Subject"     | ""
  question     | "new"       | ""                  | "Question"    | ""
  saved_names  | "names"     | ""                  | "Tables"      | ""
  dump         | "names"     | ""                  | "Schema dump" | ""
  follow_up    | "tickets"   | ""                  | "Follow up"   | ""
  late_names   | "tickets"   | "Add private names" | "Tables"      | ""
  reply        | "queue"     | ""                  | "Your reply"  | ""
  hidden_reply | "queue"     | ""                  | "Your reply"  | "Internal note"
  note         | "queue"     | "Internal note"     | "Your note"   | ""
  hidden_note  | "queue"     | "Internal note"     | "Your note"   | "Reply"
}

// The tab says no if it's asked whether to leave. Returns false if it wasn't.
fn is_asked_at_a_link(tab: BrowserTab) -> Bool {
  tab.click("Your account")
  tab.address() != "/account"
}

test "whatever is typed, the page asks before it's left, or has it on the way back"
    with scenarios, test_tabs {
  set_time_limit(2m)
  place = each(Place.all)
  play(() => {
    ann = joined("ann")
    id = ask_about_patients(ann)
    address: Text = match place.screen {
      "new" => "/new?like={id}"
      "names" => "/names"
      else => "/{place.screen}/{id}"
    }

    tab = (if place.screen == "queue" { engineer("eve") } else { copy ann }).open_tab(address)
    expect not is_asked_at_a_link(tab)
    tab.back()

    if not place.before.is_empty() { tab.click(place.before) }
    tab.type(place.field, "precious")
    if not place.after.is_empty() { tab.click(place.after) }
    if not is_asked_at_a_link(tab) {
      tab.back()
      expect tab.screen().contains("precious")
    }
  })
}

test "whatever becomes of an earlier ticket, a question that began with its names is as it was"
    with scenarios, test_tabs {
  play(() => {
    ann = joined("ann")
    id = ask_about_patients(ann)
    tab = ann.open_tab("/new?like={id}")
    tab.type("Question", "FROM visits")
    before = tab.screen()
    for call in [
      following_up(ann, id, "And wards", added: tables(["wards"])),
      Server.ending.close(id, Seen.of(2)),
      Server.ending.erase_names(id),
      Server.ending.delete(id),
    ] {
      ann.send(call)
      wait(20s)
      expect tab.screen() == before
    }
  })
}
