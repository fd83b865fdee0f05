import calls { Seen }
import extra/data_table { Query }
import server/access_test { Customer }
import server/scenarios { anonymous }
import server/two_worlds
import ../share/names { Kind, PrivateName, tables }
import ./account { joined, signed_in }
import ./call_helpers { ask_about_patients, asking, engineer, following_up, replying }
import ./desk
import ./ending
import ./follow_ups
import ./main { play }
import ./notes
import ./people { invited }
import ./queue
import ./saved_names
import ./tickets
import ./reset

// This fails if a user can see or change what's another's, or use what's only for staff. It finds
// each export by itself. If the app is meant to share something, list that here.
test "each route keeps users apart" with scenarios {
  set_time_limit(5m)
  access_test.run(play, set_up_users, [
    :shared("/_calls/account/join"),
    :shared("/_calls/reset/*"),
  ])
}

// Each of these plays a scene twice, changing only a secret, and fails if any route then sends an
// outsider something different.
test "engineers and admins can't tell what a ticket's private names are" with scenarios {
  set_time_limit(5m)
  two_worlds.run(play, worlds => {
    (ann, eve, admin) = (joined("ann"), engineer("eve"), signed_in("admin"))
    _ = worlds.secretly_either(
      owner: ann,
      outsiders: [eve, admin],
      () => ann.post_call(asking(tables(["unused", "patients"]), "Slow", "FROM patients")),
      () => ann.post_call(asking(tables(["orders"]), "Slow", "FROM orders")),
    )

    id = copy ann.send(Server.tickets.mine())[0].id
    eve.send(replying(eve, id, "Is it patients, orders or unused?"))
    eve.send(Server.notes.add(id, "It may be patients."))
    ann.send(following_up(ann, id, "Guess again."))
    for staff in [copy eve, copy admin] {
      _ = staff.post_call(asking([], "patients", "patients"))
      _ = staff.post_call(Server.follow_ups.send(id, [], "patients", "table_1"))
      _ = staff.post_call(Server.queue.list(:everything, Query { search: "patients" }))
    }
  })
}

test "a customer can't tell that their ticket has notes" with scenarios {
  set_time_limit(5m)
  two_worlds.run(play, worlds => {
    (ann, eve) = (joined("ann"), engineer("eve"))
    id = ask_about_patients(ann)
    _ = worlds.secretly(owner: eve, outsiders: [ann], () => {
      eve.post_call(Server.notes.add(id, "Copy it to table_2."))
    })

    ann.send(following_up(ann, id, "It joins visits."))
    ann.send(Server.ending.close(id, Seen.of(2)))
    _ = ask_about_patients(ann)
  })
}

test "a customer can't tell that another has a ticket" with scenarios {
  set_time_limit(5m)
  two_worlds.run(play, worlds => {
    (ann, bo) = (joined("ann"), invited("bo").0)
    opening = asking(tables(["patients"]), "Slow", "FROM patients")
    reply = worlds.secretly(owner: ann, outsiders: [bo, anonymous()], () => ann.post_call(opening))
    id = opening.result_in(reply.body) else panic("it was opened")
    for outsider in [copy bo, anonymous()] {
      _ = outsider.post_call(opening)
      _ = outsider.post_call(Server.follow_ups.send(id, [], "patients", "table_1"))
      _ = outsider.post_call(Server.reset.set_password(id, "a-password"))
      _ = outsider.post_call(Server.saved_names.remove_all(Seen.of(0)))
    }
  })
}

test "only staff can tell what a member's email address is" with scenarios {
  set_time_limit(5m)
  two_worlds.run(play, worlds => {
    (admin, (bo, _)) = (signed_in("admin"), invited("bo"))
    _ = worlds.secretly_either(
      owner: admin,
      outsiders: [bo, anonymous()],
      () => admin.post_call(Server.people.invite("Ann", "ann@example.com", :customer)),
      () => admin.post_call(Server.people.invite("Ann", "amy@example.com", :customer)),
    )

    _ = ask_about_patients(bo)
    _ = anonymous().post_call(asking([], "Slow", "Hello"))
    for outsider in [copy bo, anonymous()] {
      _ = outsider.post_call(Server.saved_names.remove_all(Seen.of(0)))
    }
  })
}

test "nobody else can tell what a customer has saved" with scenarios {
  set_time_limit(5m)
  two_worlds.run(play, worlds => {
    (ann, bo, eve, admin) = (joined("ann"), invited("bo").0, engineer("eve"), signed_in("admin"))
    _ = worlds.secretly(owner: ann, outsiders: [bo, eve, admin, anonymous()], () => {
      ann.post_call(Server.saved_names.add(tables(["wards", "table_1", "column_1", "slow table"])))
    })

    id = ask_about_patients(ann)
    eve.send(replying(eve, id, "Is it wards?"))
    ann.send(following_up(ann, id, "No, visits."))
    for outsider in [copy bo, copy eve, copy admin, anonymous()] {
      _ = outsider.post_call(asking([], "wards", "wards"))
      _ = outsider.post_call(Server.follow_ups.send(id, [], "wards", "table_3"))
      _ = outsider.post_call(Server.saved_names.free("wards", id))
      _ = outsider.post_call(Server.saved_names.remove_all(Seen.of(0)))
      _ = outsider.post_call(Server.saved_names.add(tables(["wards"])))
    }
  })
}

test "a customer who is made an engineer stops seeing their private names" with scenarios {
  play(() => {
    ((ann, ann_id), admin) = (invited("ann"), signed_in("admin"))
    id = ask_about_patients(ann)
    admin.send(Server.people.set_role(ann_id, each(:engineer, :admin)))
    expect ann.send(Server.tickets.one(id)) fails e and e.kind is :not_found
    expect ann.send(Server.tickets.mine()).is_empty()
    expect ann.send(Server.desk.ticket(id)).subject == "table_1 is slow"

    admin.send(Server.people.set_role(ann_id, :customer))
    expect ann.send(Server.tickets.mine())[0].subject == "patients is slow"
  })
}

// List what a lower role may use after `except`, so that a route that's added later is refused too.
const only_for_admins = """
  /_calls/people/* except /_calls/people/list /_calls/people/invite /_calls/people/withdraw
  /_calls/people/set_disabled
  """

// This is called for each of two users, on one server. If the test can't make an export work, it
// prints a line to add here, and a release waits for that.
fn set_up_users(name: Str) -> Customer {
  (user, signed_out, admin) = (joined(name), joined("old-{name}"), signed_in("admin"))
  expect signed_out.post("/_calls/sign_out", "").status() == 204
  ((clerk, _), (leaver, leaver_id)) =
    (invited("clerk-{name}", :engineer), invited("left-{name}", :engineer))
  listed = Kind.all.map(kind => PrivateName { text: "{name}_{kind.stem}", kind })
  id = user.send(asking(listed, "From {name}", "{name} has {name}_table"))
  user.send(following_up(user, id, "{name} has {name}_column", added: listed))
  _ = user.send(Server.tickets.names_from(id))
  closed = user.send(asking(listed, "Solved for {name}", "{name} had {name}_table"))
  user.send(Server.ending.close(closed, Seen.of(1)))
  user.send(Server.ending.erase_names(closed))
  _ = user.send(Server.saved_names.add(tables(["{name}_dropped"])))
  user.send(Server.saved_names.remove_all(Seen.of(1)))
  _ = user.send(Server.saved_names.add(listed + tables(["{name}_saved"])))
  user.send(Server.saved_names.remove("{name}_table"))
  _ = user.send(Server.saved_names.free("{name}_saved", id))
  user.send(Server.saved_names.put_back(tables(["{name}_saved"])[0]))
  Customer {
    people: [user],
    staff: [copy admin, copy clerk],  // They may see every user's data.
    staff_only: [
      "/_calls/assigning/*", "/_calls/desk/*", "/_calls/notes/*", "/_calls/people/*",
      "/_calls/queue/*",
    ],
    refused: [(signed_out, "/_calls/account/my_name"), (clerk, only_for_admins)],
    leavers: [(leaver, admin.new_call(Server.people.set_disabled(leaver_id, true)))],
  }
}
