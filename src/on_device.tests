// Nothing that a customer types is kept on their device. test/left_on_device.py checks a real one.
import test_tabs { BrowserTab, css }
import server/scenarios
import ./account { joined }
import ./call_helpers { ask_about_patients, numbered, save }
import ./main { play }

with scenarios, test_tabs

// Fields are found by their tags, so one that's added later is checked too. The browser remembers
// one unless its autocomplete is off, and the page stores one unless it's told not to.
fn expect_nothing_is_kept(tab: BrowserTab, fields: Int) {
  kinds: [Str] = ["textarea", "input:not([type=checkbox]):not([type=password])"]
  expect kinds.sum(kind => tab.count(css(kind))) == fields
  for kind in kinds {
    expect tab.count(css("{kind}:not([autocomplete=off])")) == 0
    expect tab.count(css("{kind}[data-never-store], [data-never-store] {kind}"))
      == tab.count(css(kind))
  }
}

test "neither the browser nor the page may keep any field on a customer's screens" {
  (screen, fields): (Str, Int) =
    each(("/", 1), ("/new", 5), ("/tickets/", 4), ("/names", 6), ("/account", 0))
  play(() => {
    ann = joined("ann")
    id = ask_about_patients(ann)
    save(ann, numbered(100))
    tab = ann.open_tab(if screen == "/tickets/" { "/tickets/{id}" } else { screen })
    if screen == "/tickets/" { tab.click("Add private names") }
    if screen == "/names" {
      tab.paste("Schema dump", "CREATE TABLE wards (bed int);")
      tab.click("Find names")
    }

    expect_nothing_is_kept(tab, fields)
  })
}
