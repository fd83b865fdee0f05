import calls { Seen }
import tasks
import test_tabs { css }
import server/scenarios { TestClient, kill, set_disk_fault, start }
import ../share/limits { Body }
import ../share/names { tables }
import ./account { joined }
import ./call_helpers { asking, following_up, race }
import ./ending
import ./main { play }
import ./page_helpers { list_names, previewed }
import ./tickets

with scenarios, test_tabs

// Opens a ticket and closes it, and returns its id.
fn keep(customer: TestClient, call: calls.ExportCall<Text>) -> Text {
  id = customer.send(call)
  customer.send(Server.ending.close(id, Seen.of(1)))
  id
}

test "a customer keeps a thousand tickets, and has to delete one to open another" {
  set_time_limit(5m)
  play(() => {
    (ann, small) = (joined("ann"), asking([], "Slow", "Hello"))
    ids = List.filled_by(1_000, _ => keep(ann, small))
    expect ann.send(small) fails e and e.message.contains("delete an old ticket")
    kill()
    start([])
    _ = joined("bo").send(small)

    tab = ann.open_tab("/new")
    tab.type("Subject", "Slow")
    tab.type("Question", "It's slow.")
    tab.click("Send to support")
    expect tab.has_text(css(".form-error"), "delete an old ticket")
    expect tab.value("Subject") == "Slow" and tab.value("Question") == "It's slow."
    ann.send(Server.ending.delete(ids[0]))
    tab.click("Send to support")
    expect tab.texts(css("h1")) == ["Slow"]

    // A follow-up isn't another ticket.
    ann.send(following_up(ann, tab.address().trim_prefix("/tickets/"), "Still slow."))
  })
}

test "of three tickets that are opened at once, only one takes the last of the thousand places" {
  set_time_limit(5m)
  play(() => {
    (ann, small) = (joined("ann"), asking([], "Slow", "Hello"))
    ids = List.filled_by(999, _ => keep(ann, small))
    set_disk_fault(:slow(50ms))
    for at, gap in [0ms, 10ms, 60ms] {
      expect race(List.filled(3, (copy ann, copy small)), gap: gap).count(it => it) == 1
      expect ann.send(Server.tickets.mine()).size == 1_000
      ann.send(Server.ending.delete(ids[at]))
    }
  })
}

test "only one of a question and two follow-ups gets the last bytes, and erasing names frees theirs" {
  set_time_limit(5m)
  play(() => {
    ann = joined("ann")
    large = asking([], "s", Body.of("\u{1f600}".repeat(20_000)) else panic("it fits"))
    for _ in 0..624 { _ = keep(ann, large) }

    // These take 24 and 79,350 bytes, which leaves 2.
    named = keep(ann, asking(tables(["patients"]), "s", "Patients"))
    id = ann.send(asking([], "s", Body.of("\u{1f600}".repeat(19_837) + "a") else panic("it fits")))
    set_disk_fault(:slow(50ms))
    (follow_up, question) = (following_up(ann, id, "xy"), asking([], "s", "x"))
    statuses = tasks.map_index(
      3,
      at => (if at == 1 { ann.post_call(question) } else { ann.post_call(follow_up) }).status(),
    )
    expect statuses.count(status => status < 300) == 1
      and statuses.count(status => status == 409) == 2

    tab = ann.open_tab("/tickets/{id}")
    before = ann.send(Server.tickets.one(id))
    tab.click("Add private names")
    list_names(tab, "Tables", "ward")
    tab.type("Follow up", "a ward")
    tab.click("Send follow-up")
    expect tab.has_text(css(".form-error"), "delete an old ticket")
    expect tab.value("Follow up") == "a ward" and previewed(tab) == ["a table_1"]
    expect ann.send(Server.tickets.one(id)) == before

    // That frees 16 bytes, and the follow-up needs 17.
    ann.send(Server.ending.erase_names(named))
    expect ann.send(following_up(ann, id, "a ward", added: tables(["ward"]))) fails _
    tab.type("Follow up", " ward")
    tab.click("Send follow-up")
    expect tab.value("Follow up") == ""
  })
}
