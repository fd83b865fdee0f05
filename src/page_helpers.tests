// What scenes share for using a customer's forms in a tab.
import test_tabs { BrowserTab, css }
import server/scenarios { TestClient, wait }

// ## Writing

pub fn list_names(tab: BrowserTab, field: Str, text: Str) {
  tab.type(field, text)
  tab.press_in(field, "enter")
}

// Its subject is "Slow".
pub fn write_question(customer: TestClient, body: Str) -> BrowserTab {
  tab = customer.open_tab("/new")
  tab.type("Subject", "Slow")
  tab.paste("Question", body)
  tab
}

// Returns the ticket's id.
pub fn send_question(tab: BrowserTab) -> Text {
  tab.click("Send to support")
  tab.address().strip_prefix("/tickets/") else panic("it wasn't sent")
}

// ## At the preview

// Its subject, if it has one, and then its text. It's empty if there's no preview.
pub fn previewed(tab: BrowserTab) -> List<Text> { tab.texts(css(".sheet h3, .sheet pre")) }

// The words that are said to give a name away.
pub fn warnings(tab: BrowserTab) -> List<Text> { tab.texts(css(".revealing .word")) }

// The words that the customer is only asked about.
pub fn guesses(tab: BrowserTab) -> List<Text> { tab.texts(css(".others .word")) }

// The names that "Not private" is offered for.
pub fn offers(tab: BrowserTab) -> List<Text> { tab.texts(css(".offers button")) }

pub fn free(tab: BrowserTab, name: Str) { tab.click("Not private: {name}") }

// The page takes a second press within half a second for a double click.
pub fn undo(tab: BrowserTab) {
  wait(1s)
  tab.click("Undo")
}
