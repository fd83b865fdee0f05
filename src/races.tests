// A simulation of a whole server is only run in a few orders, so each run here has many races. One
// test also goes through every order in which three calls can arrive.
import calls { ExportCall, Seen }
import tasks
import server/scenarios { TestClient, set_disk_fault, wait }
import ../share/names { tables }
import ../share/terms
import ./account { joined, signed_in }
import ./assigning
import ./call_helpers { ask_about_patients, asking, engineer, race }
import ./desk
import ./ending
import ./follow_ups
import ./main { play }
import ./notes
import ./people { invited }
import ./tickets

with scenarios

// What people can do to a ticket whose question they've all been shown.
type Action =
  | ask_about_visits
  | ask_about_wards
  | eve_replies
  | fay_replies
  | fay_takes_it
  | eve_adds_note
  | eve_closes
  | ann_closes
  | ann_erases_names
  | ann_deletes

data Cast { ann: TestClient, eve: TestClient, fay: TestClient, fay_id: Text }

fn Cast.call_for(self, action: Action, id: Str) -> (TestClient, ExportCall<()>) {
  match action {
    :ask_about_visits => (@ann, Server.follow_ups.send(id, [], "visits", "table_2"))
    :ask_about_wards => (@ann, Server.follow_ups.send(id, tables(["wards"]), "wards", "table_2"))
    :eve_replies => (@eve, Server.desk.reply(id, Seen.of(1), "Copy it to table_2."))
    :fay_replies => (@fay, Server.desk.reply(id, Seen.of(1), "Vacuum TABLE_1."))
    :fay_takes_it => (@fay, Server.assigning.assign(id, Seen.of(none), @fay_id))
    :eve_adds_note => (@eve, Server.notes.add(id, "Hmm"))
    :eve_closes => (@eve, Server.desk.close(id, Seen.of(1)))
    :ann_closes => (@ann, Server.ending.close(id, Seen.of(1)))
    :ann_erases_names => (@ann, Server.ending.erase_names(id))
    :ann_deletes => (@ann, Server.ending.delete(id))
  }
}

// All that can be seen of the ticket afterward. `later` is what follows the question, in Ann's
// names, and `notes` has how many messages came before each.
data Model {
  status: terms.Status = :needs_reply,
  assignee: Text? = none,
  later: List<Text> = [],
  notes: List<Int> = [],
  has_names: Bool = true,
}

fn Cast.look_at(self, id: Str) -> Model? {
  on_desk = @eve.send(Server.desk.ticket(id)) catch e {
    expect e.kind is :not_found
    return none
  }

  glossary = copy @ann.send(Server.tickets.one(id)).glossary
  Model {
    status: on_desk.status,
    assignee: on_desk.assignee.map(it => it.name),
    later: on_desk.entries[1..].map(entry => glossary?.restore(entry.body) else entry.body),
    notes: @eve.send(Server.notes.list(id)).map(note => note.messages_before),
    has_names: glossary is not none,
  }
}

// The rules in NOTES.md, for one call at a time. Returns whether it's accepted.
fn apply(edit model: Model?, action: Action) -> Bool {
  if action is :ann_deletes { return model.take() is not none }
  edit ticket = model else return false
  is_open = ticket.status is not :closed
  is_all_seen = is_open and ticket.later.is_empty()
  match action {
    :ask_about_visits | :ask_about_wards => {
      // Both were previewed as table_2, which only one of them can be, and only if it's unused.
      if not is_open or ticket.later.any(text => text != "Vacuum patients.") { return false }
      ticket.later.push(if action is :ask_about_visits { "visits" } else { "wards" })
      ticket.status = :needs_reply
    }
    :eve_replies | :fay_replies => {
      if not is_all_seen { return false }
      is_eve = action is :eve_replies
      ticket.later.push(if is_eve { "Copy it to table_2." } else { "Vacuum patients." })
      ticket.status = :answered
      if ticket.assignee is none {
        ticket.assignee = if is_eve { "eve" } else { "fay" }
      }
    }
    :fay_takes_it => {
      if not is_open or ticket.assignee is not none { return false }
      ticket.assignee = "fay"
    }
    :eve_adds_note => ticket.notes.push(1 + ticket.later.size)
    :eve_closes | :ann_closes => {
      if not is_all_seen { return false }
      ticket.status = :closed
    }
    :ann_erases_names | :ann_deletes => {
      if is_open { return false }
      ticket.has_names = false
    }
  }

  true
}

fn explains(order: [Int], actions: [Action], accepted: [Bool], seen: Model?) -> Bool {
  var model = some(Model {})
  order.all(at => apply(edit model, actions[at]) == accepted[at]) and model == seen
}

const orders: List<List<Int>> = [[0, 1, 2], [0, 2, 1], [1, 0, 2], [1, 2, 0], [2, 0, 1], [2, 1, 0]]

// Each way to choose three different actions.
fn triples() -> List<List<Action>> {
  var found = List<List<Action>>()
  for i, first in Action.all {
    for j, second in Action.all[..i] {
      for third in Action.all[..j] { found.push([first, second, third]) }
    }
  }

  found
}

fn Cast.new() -> Cast {
  (fay, fay_id) = invited("fay", :engineer)
  Cast { ann: joined("ann"), eve: engineer("eve"), fay, fay_id }
}

// Returns whether each action was accepted, and what was left of a new ticket.
fn Cast.race_on_a_ticket(self, actions: [Action], gap: Duration) -> (List<Bool>, Model?) {
  id = ask_about_patients(@ann)
  accepted = race(actions.map(action => @call_for(action, id)), gap: gap)
  seen = @look_at(id)
  if seen is not none { @ann.send(Server.ending.delete(id)) }
  (accepted, seen)
}

test "any three calls on a ticket, each sent while the last is being saved, take effect in turn" {
  set_time_limit(5m)
  order = each(orders)
  play(() => {
    cast = Cast()
    set_disk_fault(:slow(50ms))
    for triple in triples() {
      actions = order.map(at => triple[at])
      (accepted, seen) = cast.race_on_a_ticket(actions, 10ms)
      expect explains([0, 1, 2], actions, accepted, seen)
    }
  })
}

test "any three calls on a ticket at once end as they would in some order" {
  set_time_limit(5m)
  play(() => {
    cast = Cast()
    simulate(only: [], () => {
      for actions in triples() {
        (accepted, seen) = cast.race_on_a_ticket(actions, 0s)
        expect orders.any(order => explains(order, actions, accepted, seen))
      }
    })
  })
}

test "of three tickets that are opened at once, only one takes the last of the fifty places" {
  set_time_limit(5m)
  play(() => {
    (ann, opening) = (joined("ann"), asking([], "Slow", "Hello"))
    for _ in 0..49 { _ = ann.send(opening) }
    simulate(only: [], () => {
      for _ in 0..10 {
        expect race(List.filled(3, (copy ann, copy opening))).count(is_accepted => is_accepted) == 1
        mine = ann.send(Server.tickets.mine())
        expect mine.size == 50
        ann.send(Server.ending.delete(mine[0].id))
      }
    })
  })
}

test "a customer who asks while they're being made an engineer gets a ticket or a plain refusal" {
  play(() => {
    ((ann, ann_id), admin) = (invited("ann"), signed_in("admin"))
    set_disk_fault(:slow(20ms))
    var statuses = List<Int>()
    for gap in 0..30 {
      (_, reply) = tasks.all(
        () => admin.send(Server.people.set_role(ann_id, :engineer)),
        () => {
          wait(5ms * gap)
          ann.post_call(asking([], "Slow", "Hello"))
        },
      )

      statuses.push(reply.status())
      admin.send(Server.people.set_role(ann_id, :customer))
    }

    expect Set.of(statuses) == Set.of([200, 403])
    expect ann.send(Server.tickets.mine()).size == statuses.count(status => status == 200)
  })
}
