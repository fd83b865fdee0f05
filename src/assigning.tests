import tasks
import test_tabs { css }
import server/scenarios { TestClient }
import ./account { joined, signed_in }
import ./call_helpers { ask_about_patients, engineer, replying }
import ./desk
import ./main { play }
import ./people { invited }

fn assignee_of(staff: TestClient, id: Str) -> Text? {
  staff.send(Server.desk.ticket(id)).assignee.map(it => it.name)
}

test "an engineer takes a ticket, hands it on, and puts it back" with scenarios, test_tabs {
  play(() => {
    (id, _) = (ask_about_patients(joined("ann")), engineer("fay"))
    tab = engineer("eve").open_tab("/queue/{id}")
    tab.click("Take it")
    expect tab.is_visible("eve (you)") and not tab.is_visible("Take it")
    tab.click("Hand to…")
    expect tab.texts(css("[role=menuitem]")) == ["Admin", "fay", "Nobody"]
    tab.click("fay")
    expect tab.has_text(css(".assignee"), "fay") and tab.is_visible("Take it")
    tab.click("Hand to…")
    tab.click("Nobody")
    expect tab.is_visible("Nobody yet")
  })
}

test "the first engineer to reply gets the ticket, and a later one doesn't take it" with scenarios {
  play(() => {
    (id, eve, fay) = (ask_about_patients(joined("ann")), engineer("eve"), engineer("fay"))
    eve.send(replying(eve, id, "Hello"))
    fay.send(replying(fay, id, "Hello"))
    expect assignee_of(fay, id) == "eve"
  })
}

test "three engineers take a ticket at once, and only one gets it" with scenarios {
  play(() => {
    simulate(only: [], () => {
      id = ask_about_patients(joined("ann"))
      staff = ["eve", "fay", "gus"].map(name => invited(name, :engineer))
      replies = tasks.map_index(staff.size, i => {
        staff[i].0.post_call(Server.assigning.assign(id, Seen.of(none), staff[i].1))
      })

      expect replies.count(reply => reply.status() < 300) == 1
    })
  })
}

test "a ticket can't be given to a customer, or to someone who has left" with scenarios {
  play(() => {
    (admin, (ann, ann_id), (_, eve_id)) =
      (signed_in("admin"), invited("ann"), invited("eve", :engineer))
    id = ask_about_patients(ann)
    admin.send(Server.people.set_disabled(eve_id, true))
    for chosen in [ann_id, eve_id, "nobody"] {
      expect admin.send(Server.assigning.assign(id, Seen.of(none), chosen)) fails e
        and e.message == "That person no longer works on tickets."
    }

    expect admin.send(Server.assigning.colleagues()).map(it => it.name) == ["Admin"]
  })
}
