import tasks
import test_tabs { css }
import server/scenarios { becomes_true }
import ./account { joined }
import ./assigning
import ./call_helpers { ask_about_patients, engineer, following_up, replying }
import ./desk
import ./main { play }
import ./notes
import ./queue
import ./tickets

test "a customer closes a ticket, still reads it in their names, and then erases those"
    with scenarios, test_tabs {
  play(() => {
    ann = joined("ann")
    id = ask_about_patients(ann)
    tab = ann.open_tab("/tickets/{id}")
    expect not tab.is_visible("Erase my names")
    expect ann.send(Server.ending.erase_names(id)) fails e
      and e.message.contains("Close the ticket first")

    tab.click("Close ticket")
    tab.click("Close it")
    expect tab.is_visible("Closed") and not tab.is_visible("Send follow-up")
    expect tab.texts(css("h1")) == ["patients is slow"]

    tab.click("Erase my names")
    tab.click("Erase them")
    expect tab.texts(css("h1")) == ["table_1 is slow"] and not tab.screen().contains("patients")
    expect ann.send(Server.tickets.one(id)).glossary is none
    expect ann.send(Server.tickets.mine())[0].subject == "table_1 is slow"
  })
}

test "once an engineer has closed a ticket, it only takes notes" with scenarios, test_tabs {
  play(() => {
    (ann, eve) = (joined("ann"), engineer("eve"))
    id = ask_about_patients(ann)
    eve.send(replying(eve, id, "Vacuum table_1."))
    tab = eve.open_tab("/queue/{id}")
    tab.click("Close ticket")
    tab.click("Close it")
    expect tab.is_visible("Add note") and not tab.is_visible("Send reply")
    expect eve.send(Server.queue.sizes()).map(size => size.count) == [0, 0, 0, 1, 1]

    closed = "This ticket has been closed."
    expect ann.send(following_up(ann, id, "Wait")) fails e and e.message == closed
    expect ann.send(Server.ending.close(id, Seen.of(2))) fails e and e.message == closed
    expect eve.send(replying(eve, id, "Wait")) fails e and e.message == closed
    expect eve.send(Server.assigning.assign(id, Seen.of(none), none)) fails e
      and e.message == closed
    eve.send(Server.notes.add(id, "Solved."))
    expect ann.open_tab("/tickets/{id}").has_text(css(".from-support"), "Vacuum patients.")
  })
}

test "what someone was writing isn't lost when another closes the ticket"
    with scenarios, test_tabs {
  play(() => {
    (ann, eve, fay) = (joined("ann"), engineer("eve"), engineer("fay"))
    id = ask_about_patients(ann)
    (theirs, ours) = (ann.open_tab("/tickets/{id}"), eve.open_tab("/queue/{id}"))
    theirs.type("Follow up", "One more thing")
    ours.type("Your reply", "A long answer")
    fay.send(Server.desk.close(id, Seen.of(1)))
    expect becomes_true(15s, () => theirs.is_visible("Closed") and ours.is_visible("Closed"))
    ours.click("Send reply")
    expect ours.is_visible("This ticket has been closed.")
    expect theirs.value("Follow up") == "One more thing"
      and ours.value("Your reply") == "A long answer"
  })
}

test "of a close and a follow-up that cross, just one is saved" with scenarios {
  play(() => {
    simulate(only: [], () => {
      (ann, eve) = (joined("ann"), engineer("eve"))
      id = ask_about_patients(ann)
      racers = [
        (copy ann, following_up(ann, id, "More")),
        (copy eve, Server.desk.close(id, Seen.of(1))),
      ]
      replies = tasks.map_index(2, i => racers[i].0.post_call(racers[i].1))
      expect replies.count(reply => reply.status() < 300) == 1
      ticket = eve.send(Server.desk.ticket(id))
      expect (ticket.status is :closed) == (ticket.entries.size == 1)
    })
  })
}

test "a customer isn't let close a ticket over a reply that they haven't seen" with scenarios {
  play(() => {
    (ann, eve) = (joined("ann"), engineer("eve"))
    id = ask_about_patients(ann)
    eve.send(replying(eve, id, "Don't run that!"))
    expect ann.send(Server.ending.close(id, Seen.of(1))) fails e
      and e.message.contains("a new message")
  })
}

test "a deleted ticket goes from the desk with its notes, and the others stay"
    with scenarios, test_tabs {
  play(() => {
    (ann, eve) = (joined("ann"), engineer("eve"))
    (id, kept) = (ask_about_patients(ann), ask_about_patients(ann))
    for noted in [copy id, copy kept] { eve.send(Server.notes.add(noted, "Hmm")) }
    (theirs, ours) = (ann.open_tab("/tickets/{id}"), eve.open_tab("/queue/{id}"))
    theirs.click("Delete ticket")
    theirs.click("Delete it")
    expect theirs.address() == "/" and theirs.count(css("a.row-link")) == 1
    expect becomes_true(15s, () => ours.has_text(css("h1"), "Its customer may have deleted it."))
    expect eve.send(Server.notes.list(id)).is_empty()
      and eve.send(Server.notes.list(kept)).size == 1
  })
}

test "nobody else can close, erase or delete a ticket as its customer" with scenarios {
  play(() => {
    id = ask_about_patients(joined("ann"))
    for other in [joined("bo"), engineer("eve")] {
      for call in [
        Server.ending.close(id, Seen.of(1)),
        Server.ending.erase_names(id),
        Server.ending.delete(id),
      ] {
        expect other.send(call) fails e and e.kind is :not_found
      }
    }
  })
}
