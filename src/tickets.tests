// A customer's tickets, called as the page would.
import test_tabs { open_tab }
import server/scenarios { anonymous }
import ./account { join_by_form }
import ./main { play }

test "a new customer has no tickets, and a sign-out clears every tab" with scenarios, test_tabs {
  play(() => {
    tab = open_tab("/")
    join_by_form(tab, "ann")
    expect tab.is_visible("You have no tickets yet.")
    open_tab("/").click("Sign out")
    expect tab.is_visible("Sign in") and not tab.is_visible("Your tickets")
    expect anonymous().send(Server.tickets.mine()) fails e and e.kind is :signed_out
  })
}
