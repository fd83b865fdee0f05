// Shows who is looking after a ticket, and lets an engineer take it or hand it on.
import avatar { Avatar }
import calls
import icons { Icon }
import widgets/menus
import ../../src/assigning { Colleague }
import ../../src/desk { DeskTicket }

pub view Assignment(ticket: DeskTicket, colleagues: List<Colleague>) {
  live assignee_id = ticket.assignee.map(it => it.id)
  live decision = calls.deciding_on(@assignee_id)

  action assign(to: Text?) {
    skip if running

    await Server.assigning.assign(ticket.id, @decision.seen, to)
  }

  <section class="panel">
    <h2><Icon name={icons.user_check}/>"Assigned to"</h2>
    <p class="row assignee">
      if ticket.assignee is some(assignee) {
        <Avatar name={assignee.name}/>
        <span>{label_of(assignee)}</span>
      } else {
        <span class="muted">"Nobody yet"</span>
      }
    </p>
    if ticket.status is not :closed {
      <div class="row">
        if colleagues.first_where(it => it.is_me) is some(me) and @assignee_id != me.id {
          <button class="small" on.click={assign(me.id)}>"Take it"</button>
        }
        <menus.Menu class="small">
          view label() { "Hand to…" }
          for colleague in colleagues if not colleague.is_me and @assignee_id != colleague.id {
            <menus.MenuItem on.click={assign(colleague.id)}>{colleague.name}</menus.MenuItem>
          }
          <menus.MenuItem on.click={assign(none)}>"Nobody"</menus.MenuItem>
        </menus.Menu>
      </div>
    }
  </section>
}

fn label_of(colleague: Colleague) -> Text {
  if colleague.is_me { "{colleague.name} (you)" } else { colleague.name }
}
