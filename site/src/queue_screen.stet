// The engineers' lists of tickets.
import extra/data_table { Query }
import widgets/relative_time { RelativeTime }
import widgets/tabs
import ../../share/terms { Tray }
import ../../src/queue { Row }
import ./badges { StatusBadge, UrgencyBadge }
import ./layout { Shell }

view QueueScreen(
  edit tray: Tray = :needs_reply,
  edit search: Text = "",
  edit filter: Text = "",
  edit sort: Text = "",
  edit page: Int = 1,
  edit page_size: Int = 25,
) at "/queue" in Shell {
  live query = Query {
    search: @search,
    filter: @filter,
    sort: @sort,
    page: @page,
    page_size: @page_size,
  }

  live sizes = await Server.queue.sizes()
  live found = await Server.queue.list(@tray, Query {
    search: @search,
    filter: @filter,
    sort: @sort,
    page: @page,
    page_size: @page_size,
  })

  live table = data_table.table(
    @found.rows,
    row => row.id,
    columns_of(@tray),
    @query,
    default_sort: @tray.default_sort,
    server_total: @found.total,
    is_loading: @found.query != @query,
    on.query: (@search, @filter, @sort, @page, @page_size) = value.parts(),
  )

  <title>"Queue"</title>
  <header>
    <hgroup>
      <h1>"Queue"</h1><p>"Customers' private names have been replaced with stand-ins."</p>
    </hgroup>
    <div><data_table.Search table={@table} label="Search tickets"/></div>
  </header>
  <tabs.Tabs
    id="trays"
    aria-label="Lists"
    items={Tray.all}
    selected={@tray}
    on.select={(@tray, @sort, @page) = (value, "", 1)}
  >
    view label(item) {
      "{item.label} "
      <span class="count">"{@sizes.first_where(size => size.tray == item)?.count else 0}"</span>
    }
  </tabs.Tabs>
  <tabs.Panel id="trays" class="stack">
    <data_table.Table
      class="ticket-list"
      table={@table}
      label="Tickets"
      empty={@tray.when_empty}
      cell={QueueCell}
    />
    if @found.total > 0 { <data_table.Footer table={@table}/> }
  </tabs.Panel>
}

fn columns_of(tray: Tray) -> List<data_table.Column> {
  [
    data_table.column("subject", "Subject", cell_class: "wrap"),
    data_table.column("urgency", "Urgency", cell_class: "card-top"),
    data_table.column("status", "Status", hidden: tray is not :mine | :everything),
    data_table.column("customer", "Customer"),
    data_table.column("assignee", "Assigned to"),
    data_table.column("since", if tray is :closed { "Closed" } else { "Since" }),
  ]
}

view QueueCell(row: Row, field: Text) {
  match field {
    "subject" => {
      <a class="row-link" href="/queue/{row.id}">{row.subject}</a>
      <small class="under">"{row.topic.label} · " <span class="reference">{row.id}</span></small>
    }
    "urgency" => <UrgencyBadge urgency={row.urgency}/>
    "status" => <StatusBadge status={row.status} reader={:support}/>
    "customer" => "{row.customer}"
    "assignee" => if row.assignee.is_empty() {
      <span class="muted">"Nobody"</span>
    } else {
      "{row.assignee}"
    }
    else => <RelativeTime at={row.since} is_past={true}/>
  }
}
