// A ticket's conversation, which its customer and the engineers both get with stand-ins in it.
import ../share/terms { Side }
import ./account
import ./state { State }

pub data Entry { key position: Int, side: Side, author: Text, body: Text, sent_at: Moment }

pub fn entries(db: State, ticket_id: Str) -> List<Entry> {
  db.messages.all().under(ticket_id).to_list().map(((key, message)) => Entry {
    position: key.1,
    side: message.side,
    author: account.name_of(db, message.author_id),
    body: message.body,
    sent_at: message.sent_at,
  })
}
