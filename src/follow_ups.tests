import calls { ExportCall }
import test_tabs { css }
import server/scenarios { TestClient, becomes_true, kill, start }
import ../share/names { PrivateName, tables }
import ./account { joined }
import ./call_helpers { ask_about_patients, engineer, following_up, read_by, replying, save }
import ./desk
import ./main { play }
import ./page_helpers { list_names, previewed }
import ./tickets

test "a follow-up has the same stand-ins after a restart, and goes back in the queue"
    with scenarios, test_tabs {
  play(() => {
    (ann, eve) = (joined("ann"), engineer("eve"))
    id = ask_about_patients(ann)
    eve.send(replying(eve, id, "Copy table_1 to table_2."))
    kill()
    start([])

    tab = ann.open_tab("/tickets/{id}")
    tab.type("Follow up", "PATIENTS joins visits on ward_code, and table_1 is ours.")
    tab.click("Hide ward_code")
    sent = "TABLE_1_2 joins table_3 on column_2, and word_1 is ours."
    expect previewed(tab) == [sent]
    tab.click("Send follow-up")
    expect read_by(eve, id).last() == sent and tab.value("Follow up") == ""
    on_desk = eve.send(Server.desk.ticket(id))
    expect on_desk.status is :needs_reply
    expect on_desk.stand_ins
      == ["table_1", "column_1", "TABLE_1_2", "table_3", "column_2", "word_1"]

    eve.send(replying(eve, id, "Index table_3 (column_2), and drop word_1."))
    expect becomes_true(
      15s,
      () => tab.texts(css(".prose")) == [
        "Copy patients to table_2.",
        "PATIENTS joins visits on ward_code, and table_1 is ours.",
        "Index visits (ward_code), and drop table_1.",
      ],
    )
  })
}

test "a customer who lists a name late is told that it has already been sent"
    with scenarios, test_tabs {
  play(() => {
    ann = joined("ann")
    id = ask_about_patients(ann)
    ann.send(following_up(ann, id, "It joins Wards to Night\n  Shifts, and not bedside."))
    tab = ann.open_tab("/tickets/{id}")
    tab.click("Add private names")
    tab.type("Follow up", "Not ready yet")
    list_names(tab, "Tables", "wards, beds, night shifts")
    tab.press_in("Columns", "enter")
    expect tab.count(css(".message")) == 2
    expect tab.has_text(css(".alert"), "Engineers can already read Wards, Night Shifts earlier")
  })
}

test "a follow-up isn't sent if another has taken the stand-in that it previewed" with scenarios {
  play(() => {
    (ann, eve) = (joined("ann"), engineer("eve"))
    id = ask_about_patients(ann)
    from_phone = following_up(ann, id, "wards", added: tables(["wards"]))
    ann.send(following_up(ann, id, "visits"))
    expect ann.send(from_phone) fails e and e.message.contains("Check the preview")
    expect read_by(eve, id).last() == "table_2"
    ann.send(following_up(ann, id, "wards visits", added: tables(["wards"])))
    expect read_by(eve, id).last() == "table_3 table_2"
  })
}

test "a follow-up hides a saved name that its ticket doesn't list yet" with scenarios {
  play(() => {
    ann = joined("ann")
    id = ask_about_patients(ann)
    save(ann, tables(["wards"]))
    ann.send(following_up(ann, id, "wards and patients"))
    expect read_by(engineer("eve"), id).last() == "table_2 and table_1"
  })
}

test "a follow-up is saved whole and once, even if the server crashes or its disk fails"
    with scenarios {
  play(() => {
    ann = joined("ann")
    id = ask_about_patients(ann)
    (same_call, call) = (ann.with_header("idempotency-key", "k1"), following_up(ann, id, "visits"))
    _ = simulate(() => same_call.post_call(call))
    same_call.send(call)
    ticket = ann.send(Server.tickets.one(id))
    expect ticket.entries.size == 2 and ticket.glossary?.restore(ticket.entries[1].body) == "visits"
  })
}

test "a reply can't be sent over a follow-up that the engineer hasn't seen" with scenarios {
  play(() => {
    (ann, eve) = (joined("ann"), engineer("eve"))
    id = ask_about_patients(ann)
    late = replying(eve, id, "Try an index.")
    ann.send(following_up(ann, id, "It's down now."))
    expect eve.send(late) fails e and e.message.contains("There's a new message")
  })
}

test "nobody else can follow up, and so try a name against the list" with scenarios {
  play(() => {
    ann = joined("ann")
    call = following_up(ann, ask_about_patients(ann), "patients")
    for other in [joined("bo"), engineer("eve")] {
      expect other.send(call) fails e and e.kind is :not_found
    }
  })
}

test "a ticket holds 500 names and 200 messages" with scenarios {
  play(() => {
    ann = joined("ann")
    id = ask_about_patients(ann)
    more = tables(List.filled_by(498, i => "n{i}"))
    expect ann.send(following_up(ann, id, "Hi", added: more)) fails e
      and e.message == limits.too_much_to_hide
    ann.send(following_up(ann, id, "Hi", added: more[1..]))
    for _ in 2..200 { ann.send(Server.follow_ups.send(id, [], "Hi", "Hi")) }
    expect ann.send(Server.follow_ups.send(id, [], "Hi", "Hi")) fails e
      and e.message.contains("200 messages")
  })
}
