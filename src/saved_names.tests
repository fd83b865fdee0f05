import tasks
import server/scenarios { TestClient, anonymous, kill, set_disk_fault, start }
import ../share/names { columns, tables }
import ./account { joined, signed_in }
import ./main { play }
import ./people { invited }

with scenarios

pub fn save(customer: TestClient, added: [PrivateName]) {
  _ = customer.send(Server.saved_names.add(added))
}

pub fn saved_by(customer: TestClient) -> List<PrivateName> {
  customer.send(Server.saved_names.list())
}

// The columns c1, c2 and so on.
pub fn numbered(count: Size) -> List<PrivateName> {
  columns(List.filled_by(count, i => "c{i + 1}"))
}

test "a saved name keeps its kind, and lasts until it's removed" {
  play(() => {
    ann = joined("ann")
    expect ann.send(Server.saved_names.add(tables(["patients", "visits", "Visits"]))) == 2
    expect ann.send(Server.saved_names.add(columns(["PATIENTS", "dob"]))) == 1
    ann.send(Server.saved_names.remove("visits"))
    kill()
    start([])
    expect saved_by(ann) == tables(["patients"]) + columns(["dob"])

    expect ann.send(Server.saved_names.remove_all(Seen.of(1))) fails e
      and e.message.contains("have changed")
    ann.send(Server.saved_names.remove_all(Seen.of(2)))
    expect saved_by(ann).is_empty()
  })
}

test "the list holds 10,000 names, and an addition that would pass that is refused whole" {
  set_time_limit(2m)
  play(() => {
    ann = joined("ann")
    save(ann, numbered(9_999))
    expect save(ann, columns(["x1", "x2"])) fails e and e.message == limits.too_many_saved_names
    expect saved_by(ann) == numbered(9_999)
    save(ann, columns(["C1", "x1"]))
    expect saved_by(ann) == numbered(9_999) + columns(["x1"])
  })
}

test "of three additions at once, two take the last two places and neither is lost" {
  set_time_limit(2m)
  play(() => {
    ann = joined("ann")
    save(ann, numbered(9_998))
    set_disk_fault(:slow(50ms))
    added = columns(["x1", "x2", "x3"])
    statuses = tasks.map_index(3, at => ann.post_call(Server.saved_names.add([added[at]])).status())
    saved = saved_by(ann)
    expect saved.size == 10_000
    expect statuses.map(status => status < 300) == added.map(name => saved.has(name))
  })
}

test "each customer has a list of their own, and staff have none" {
  play(() => {
    (ann, bo, admin) = (joined("ann"), joined("bo"), signed_in("admin"))
    save(ann, tables(["patients"]))
    expect saved_by(bo).is_empty() and saved_by(admin).is_empty()
    expect saved_by(anonymous()) fails e and e.kind is :signed_out
    expect save(admin, tables(["patients"])) fails e and e.kind is :forbidden
    expect bo.send(Server.saved_names.add(tables(["patients"]))) == 1
    bo.send(Server.saved_names.remove("patients"))
    bo.send(Server.saved_names.remove_all(Seen.of(0)))
    expect saved_by(ann) == tables(["patients"])
  })
}

test "a customer who is made an engineer loses sight of their list, and can't change it" {
  play(() => {
    ((ann, ann_id), admin) = (invited("ann"), signed_in("admin"))
    save(ann, tables(["patients"]))
    admin.send(Server.people.set_role(ann_id, each(:engineer, :admin)))
    expect saved_by(ann).is_empty()
    expect save(ann, tables(["patients"])) fails e and e.kind is :forbidden
    for call in [Server.saved_names.remove("patients"), Server.saved_names.remove_all(Seen.of(0))] {
      expect ann.send(call) fails e and e.kind is :forbidden
    }

    admin.send(Server.people.set_role(ann_id, :customer))
    expect saved_by(ann) == tables(["patients"])
  })
}
