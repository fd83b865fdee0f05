// A customer's own tickets.
import icons { Icon }
import router
import extra/data_table
import widgets/relative_time { RelativeTime }
import ../../src/account
import ../../src/tickets
import ./badges { StatusBadge }
import ./layout { Shell }

view MyTickets() at "/" in Shell {
  live mine = await Server.tickets.mine()
  live is_staff = await Server.account.is_staff()

  // Everyone signs in at this address, and staff have no tickets of their own.
  task go_to_queue {
    run while @is_staff

    router.replace("/queue")
  }

  if @is_staff { return }
  <title>"Your tickets"</title>
  <header>
    <h1>"Your tickets"</h1>
    <a class="button primary" href="/new"><Icon name={icons.plus}/>"Ask a question"</a>
  </header>
  if @mine.is_empty() {
    <div class="empty">
      <Icon name={icons.venetian_mask}/>
      <h2>"You have no tickets yet."</h2>
      <p>
        "List your private names, paste your question, and check what our engineers will see before you send it."
      </p>
    </div>
  } else {
    <TicketTable rows={@mine}/>
  }
}

view TicketTable(rows: List<tickets.Listed>) {
  live columns = [
    data_table.column("subject", "Subject", cell_class: "wrap"),
    data_table.column("status", "Status", cell_class: "card-top", searchable: false),
    data_table.column("topic", "Topic", searchable: false),
    data_table.column("id", "Reference"),
    data_table.column("updated_at", "Last activity"),
  ]
  live table = data_table.table(rows, row => row.id, @columns, default_sort: "-updated_at")

  // Subjects have real names, so a search may too.
  <data_table.Search table={@table} data-never-store="" autocomplete="off" spellcheck="false"/>
  <data_table.Table class="ticket-list" table={@table} label="Your tickets">
    view cell(row, field) {
      match field {
        "subject" => <a class="row-link" href="/tickets/{row.id}">{row.subject}</a>
        "status" => <StatusBadge status={row.status} reader={:customer}/>
        "topic" => "{row.topic.label}"
        "id" => <span class="reference">{row.id}</span>
        else => <RelativeTime at={row.updated_at} is_past={true}/>
      }
    }
  </data_table.Table>
  <data_table.Footer table={@table}/>
}
