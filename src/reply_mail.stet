// Tells a customer that an engineer has answered. Mail isn't private, so it has nothing that either
// of them wrote.
import smtp
import server/backend { Tx }
import server/jobs
import server/mail
import ./mail_settings { Mailer }
import ./state { database }

// Each job holds a ticket's id.
data Notices {}

Notices is jobs.Queue { name = "reply notices" }

// Call this in the change that saves the reply.
pub fn add(edit tx: Tx, customer_id: Str, ticket_id: Text) {
  Notices {}.add(edit tx, customer_id, ticket_id)
}

// Runs until the server stops. `account_mail.send_links` logs what's wrong with the settings.
pub fn send_all() {
  (mailer, site_url) = (mail_settings.mailer(), mail_settings.site_url()) catch _ { return }
  Notices {}.run_calls(
    database,
    :one_peer,
    job => send(mailer, site_url, job.value, job.idempotency_key),
  )
}

fn send(mailer: Mailer, site_url: Href, ticket_id: Str, key: Str) {
  address = address_for(ticket_id) else return
  link: Href = "{site_url}/tickets/{ticket_id}"
  message = smtp.Mail {
    sender: smtp.Mailbox { name: "", address: mailer.sender },
    to: [smtp.Mailbox { name: "", address }],
    subject: "Ticket {ticket_id} has an answer",
    text: "{link}\n\nAn engineer has answered your question. Open that link to read it with your own names.\n",
  }

  jobs.require_sent(mail.try_send_smtp(mailer.relay, key, message))
}

// Returns none if the ticket has been deleted meanwhile, or its customer has been disabled.
fn address_for(ticket_id: Str) -> smtp.Address? {
  ticket = try database.state().tickets.get(ticket_id)
  member = try database.members().get(ticket.customer_id)
  if member.disabled { none } else { smtp.Address.parse_international(member.name) }
}
