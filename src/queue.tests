import test_tabs { BrowserTab, css }
import server/scenarios { TestClient, becomes_true, wait }
import ../share/names { tables }
import ./account { joined }
import ./call_helpers { ask_about_patients, asking, engineer, following_up, replying }
import ./main { play }

// Four tickets are opened an hour apart, and Eve, whom it returns, answers the last.
fn busy_morning() -> TestClient {
  (ann, bo, eve) = (joined("ann"), joined("bo"), engineer("eve"))
  _ = ann.send(asking([], "Low", "Whenever", :low))
  wait(1h)
  _ = bo.send(asking([], "Older", "A deadlock"))
  wait(1h)
  _ = ann.send(asking(tables(["patients"]), "Newer", "patients has a deadlock"))
  wait(1h)
  _ = bo.send(asking([], "Urgent", "It's down", :urgent))
  eve.send(replying(eve, ann.send(asking([], "Answered", "Hello")), "Hello"))
  eve
}

fn subjects(tab: BrowserTab) -> List<Text> { tab.texts(css("a.row-link")) }

test "the queue has the most urgent first, and then whoever has waited longest"
    with scenarios, test_tabs {
  play(() => {
    tab = busy_morning().open_tab("/")
    expect tab.address() == "/queue"
    expect tab.texts(css("[role=tab]"))
      == ["Needs a reply 4", "Mine 1", "Waiting on customer 1", "Closed 0", "All 5"]
    expect subjects(tab) == ["Urgent", "Older", "Newer", "Low"]
    expect tab.texts(css("td time")) == ["now", "2 hours ago", "1 hour ago", "3 hours ago"]
    tab.click("Urgency")
    expect subjects(tab) == ["Low", "Older", "Newer", "Urgent"]
    tab.click("Customer")
    expect subjects(tab) == ["Low", "Newer", "Older", "Urgent"]

    tab.click("Mine 1")
    expect subjects(tab) == ["Answered"] and tab.has_text(css("tbody"), "eve")
    tab.click("Closed 0")
    expect tab.is_visible("No ticket has been closed yet.")
  })
}

test "a search finds what engineers can read, and never a private name" with scenarios, test_tabs {
  play(() => {
    tab = busy_morning().open_tab("/queue")
    for (typed, found) in [("DEADLOCK", 2), ("deadlock ann", 1), ("patients", 0), ("table_1", 1)] {
      tab.type("Search tickets", typed)
      wait(2s)
      expect subjects(tab).size == found
    }
  })
}

test "a new ticket appears in a queue that's already open" with scenarios, test_tabs {
  play(() => {
    tab = engineer("eve").open_tab("/queue")
    expect tab.is_visible("Nobody is waiting for a reply.")
    _ = ask_about_patients(joined("ann"))
    expect becomes_true(15s, () => subjects(tab) == ["table_1 is slow"])
    tab.click("table_1 is slow")
    expect tab.has_text(css(".message"), "SELECT column_1 FROM table_1;")
  })
}

test "adding to a question keeps its place, and a follow-up to an answer goes to the back"
    with scenarios {
  play(() => {
    (ann, eve) = (joined("ann"), engineer("eve"))
    var ids = List<Text>()
    for _ in 0..3 {
      ids.push(ask_about_patients(ann))
      wait(1m)
    }

    eve.send(replying(eve, ids[0], "Hello"))
    for id in ids[..2] { ann.send(following_up(ann, id, "More")) }
    waiting = eve.send(Server.queue.list(:needs_reply, Query {})).rows
    expect waiting.map(row => row.id) == [ids[1], ids[2], ids[0]]
  })
}

test "the second page of the queue starts where the first one ends" with scenarios, test_tabs {
  play(() => {
    ann = joined("ann")
    for number in 1..=27 {
      _ = ann.send(asking([], "Number {number}", "Hello"))
      wait(1s)
    }

    tab = engineer("eve").open_tab("/queue?page=2")
    expect subjects(tab) == ["Number 26", "Number 27"]
    tab.click("All 27")
    expect subjects(tab).size == 25 and subjects(tab)[0] == "Number 27"
  })
}
