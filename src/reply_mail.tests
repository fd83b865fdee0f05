import server/scenarios { checkpoint, last_as_reply, wait }
import ./account { joined }
import ./call_helpers { ask_about_patients, engineer, replying }
import ./main { play }
import ./notes

test "a reply mails the customer a link and none of its text, and a note mails nothing"
    with scenarios {
  play(() => {
    (id, eve) = (ask_about_patients(joined("ann")), engineer("eve"))
    since = checkpoint()
    eve.send(Server.notes.add(id, "Hmm"))
    eve.send(replying(eve, id, "Vacuum table_1."))
    wait(1m)
    sent = since.outgoing_calls("MAIL ann@example.com")
    expect sent.size == 1
    body = last_as_reply(sent).body
    expect body.starts_with("https://app.example/tickets/{id}")
    expect not body.contains(each("Vacuum", "table_1", "patients"))
  })
}
