// All that a form shows at once while a customer writes: its preview, notices, offers and hints.
import test_tabs { BrowserTab, css }
import server/scenarios
import ../share/names { PrivateName, columns, tables }
import ./account { joined }
import ./call_helpers { asking, save }
import ./main { play }
import ./page_helpers {
  free, guesses, list_names, offers, previewed, undo, warnings, write_question,
}

with scenarios, test_tabs

// The ticket lists `patients`, and engineers have read `dob` in its question.
fn write_follow_up(saved: [PrivateName], draft: Str) -> BrowserTab {
  ann = joined("ann")
  id = ann.send(asking(tables(["patients"]), "Slow", "SELECT dob FROM patients;"))
  save(ann, saved)
  tab = ann.open_tab("/tickets/{id}")
  tab.type("Follow up", draft)
  tab
}

fn alerts(tab: BrowserTab) -> List<Text> { tab.texts(css(".alert")) }

fn saved_count(tab: BrowserTab) -> Text {
  tab.texts(css(".saved-count"))[0].replace(" Manage saved names", "")
}

test "a follow-up has no preview while it's blank or too long" {
  play(() => {
    tab = write_follow_up([], "  ")
    expect tab.count(css(".preview")) == 0 and alerts(tab).is_empty()
    tab.type("Follow up", "")
    tab.paste("Follow up", "x".repeat(20_001))
    expect tab.count(css(".preview")) == 0
    expect alerts(tab) == ["That's 20,001 characters, and one message holds 20,000."]
    tab.type("Follow up", "patients")
    expect alerts(tab).is_empty() and previewed(tab) == ["table_1"] and offers(tab) == ["patients"]
  })
}

test "a follow-up's count and its notice follow the names that are typed, freed and put back" {
  play(() => {
    saved = columns(["dob", "ssn"]) + tables(["patients", "beds"])
    tab = write_follow_up(saved, "ssn and dob of patients")
    expect previewed(tab) == ["column_1 and column_2 of table_1"]
    expect saved_count(tab)
      == "4 saved names apply here too. Sending this adds 2 to the ticket's list."
    expect tab.has_text(css(".alert"), "Engineers can already read dob earlier")

    tab.click("Add private names")
    list_names(tab, "Tables", "ssn")
    expect previewed(tab) == ["table_2 and column_1 of table_1"]
    expect saved_count(tab)
      == "4 saved names apply here too. Sending this adds 1 to the ticket's list."

    before = tab.texts(css(".composer"))
    free(tab, "dob")
    expect previewed(tab) == ["table_2 and dob of table_1"]
    expect saved_count(tab) == "3 saved names apply here too." and alerts(tab).is_empty()
    undo(tab)
    expect tab.texts(css(".composer")) == before
  })
}

test "hiding a word that's warned of opens a follow-up's name fields, and leaves the guess" {
  play(() => {
    tab = write_follow_up([], "patients_old has visit_date")
    expect warnings(tab) == ["patients_old"] and guesses(tab) == ["visit_date"]
    expect tab.count(css(".name-fields")) == 0
    tab.click("Hide patients_old")
    expect tab.texts(css(".name-fields .chip")) == ["patients_old ×"]
    expect previewed(tab) == ["column_1 has visit_date"]
    expect warnings(tab).is_empty() and guesses(tab) == ["visit_date"]
  })
}

test "saved names that touch are counted and offered one by one" {
  play(() => {
    saved = columns(["Order #", "(net) total", "total"])
    tab = write_follow_up(saved, "Order #(net) total of patients")
    expect previewed(tab) == ["Name_1 of table_1"] and saved_count(tab).contains("adds 2 to")
    expect offers(tab) == ["Order #", "(net) total", "patients"]
    free(tab, "(net) total")
    expect previewed(tab) == ["Column_1(net) column_2 of table_1"]
    expect saved_count(tab).contains("adds 2 to")
      and offers(tab) == ["Order #", "total", "patients"]
  })
}

test "a saved name is only warned of with all its words, and a listed one with any" {
  play(() => {
    (ann, line) = (joined("ann"), `The price is in unit_id and \tunit\tprice`)
    save(ann, columns(["Unit Price"]))
    tab = write_question(ann, line)
    expect warnings(tab) == ["tunit", "tprice"] and guesses(tab) == ["unit_id"]
    expect previewed(tab) == ["Slow", line] and tab.is_visible("Nothing is replaced")
    list_names(tab, "Columns", "Unit Price")
    expect warnings(tab) == ["price", "unit_id", "tunit", "tprice"] and guesses(tab).is_empty()
    expect previewed(tab) == ["Slow", line] and tab.is_visible("Nothing is replaced")
  })
}

test "the subject's warnings come first, and aren't repeated for the question" {
  play(() => {
    ann = joined("ann")
    save(ann, columns(["dob"]))
    tab = write_question(ann, "See visit_date, dob_idx and MAX_DOB")
    tab.type("Subject", "max_dob is slow")
    expect warnings(tab) == ["max_dob", "dob_idx"] and guesses(tab) == ["visit_date"]
  })
}
