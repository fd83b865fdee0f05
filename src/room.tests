import calls { Seen }
import test_tabs { css }
import server/scenarios { TestClient, kill, start }
import ./account { joined }
import ./ending
import ./follow_ups { following_up }
import ./main { play }
import ./opening { asking }

with scenarios, test_tabs

// Opens a ticket and closes it, and returns its id.
fn keep(customer: TestClient, call: calls.ExportCall<Text>) -> Text {
  id = customer.send(call)
  customer.send(Server.ending.close(id, Seen.of(1)))
  id
}

test "a customer keeps a thousand tickets, and has to delete one to open another" {
  set_time_limit(5m)
  play(() => {
    (ann, small) = (joined("ann"), asking([], "Slow", "Hello"))
    ids = List.filled_by(1_000, _ => keep(ann, small))
    expect ann.send(small) fails e and e.message.contains("Delete an old ticket")
    kill()
    start([])
    _ = joined("bo").send(small)

    tab = ann.open_tab("/new")
    tab.type("Subject", "Slow")
    tab.type("Question", "It's slow.")
    tab.click("Send to support")
    expect tab.has_text(css(".form-error"), "Delete an old ticket")
    expect tab.value("Subject") == "Slow" and tab.value("Question") == "It's slow."
    ann.send(Server.ending.delete(ids[0]))
    tab.click("Send to support")
    expect tab.texts(css("h1")) == ["Slow"]

    // A follow-up isn't another ticket.
    ann.send(following_up(ann, tab.address().trim_prefix("/tickets/"), "Still slow."))
  })
}
