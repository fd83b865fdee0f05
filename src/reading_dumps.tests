// A customer pastes a dump, reviews its names and saves them.
import test_tabs { BrowserTab, css }
import server/scenarios { TestClient, becomes_true, count_writes_containing, wait }
import ../share/limits
import ../share/names { columns, tables }
import ./account { joined }
import ./call_helpers { clinic_names, numbered, save, saved_by }
import ./main { play }
import ./page_helpers { previewed, write_question }

with scenarios, test_tabs

const from_postgres = """
  -- CREATE TABLE ghost (a int);
  CREATE TABLE IF NOT EXISTS clinic.patients (
    id bigint NOT NULL, dob date, age numeric(3, 0), "date" text DEFAULT 'secret; x, y',
    "Amount (incl. VAT)" numeric, CONSTRAINT patients_pkey PRIMARY KEY (id), CHECK (age > 0)
  );
  create unique index patients_dob_idx on clinic.patients (dob);
  ALTER TABLE ONLY clinic.patients ADD COLUMN ssn text;
  CREATE OR REPLACE FUNCTION public.touch() RETURNS void AS $fn$ SELECT 1; CREATE TABLE ghost (b int); $fn$ LANGUAGE sql;
  """

const from_others = """
  CREATE TABLE [dbo].[Order Details] ([OrderID] [int] NOT NULL, [Unit Price] [money]) ON [PRIMARY]
  GO
  CREATE TABLE `visits` (
    `icd_code` varchar(8), `orderid` int, PRIMARY KEY (`orderid`), UNIQUE KEY `by_code` (`icd_code`)
  ) ENGINE=InnoDB;
  """

fn reading(customer: TestClient, dump: Str) -> BrowserTab {
  tab = customer.open_tab("/names")
  tab.paste("Schema dump", dump)
  tab.click("Find names")
  tab
}

fn reviewed(tab: BrowserTab) -> List<Text> { tab.texts(css(".review td code")) }

fn unticked(tab: BrowserTab) -> List<Text> {
  reviewed(tab).filter(name => not tab.is_checked("Save {name}"))
}

test "a dump's ticked names are saved, and nothing else of it leaves the page" {
  play(() => {
    ann = joined("ann")
    tab = ann.open_tab("/names")

    // A request that had one of these words would never arrive, and would hold up the save.
    tab.set_network(:lost_request(99), only: each("ghost", "secret"), optional: true)
    tab.paste("Schema dump", from_postgres)
    tab.click("Find names")
    expect tab.is_visible("Found 12 new names") and unticked(tab) == ["date", "public"]
    expect saved_by(ann).is_empty()
    tab.click("Save 10 ticked names")
    expect saved_by(ann).sorted_by(name => name.text) == clinic_names().sorted_by(name => name.text)
    expect tab.value("Schema dump") == "" and tab.count(css(".review")) == 0
  })
}

test "only what's new is reviewed, and the ticks decide what's saved" {
  play(() => {
    ann = joined("ann")
    save(ann, columns(["VISITS"]))
    tab = reading(ann, from_others)
    expect tab.is_visible("Found 6 new names, and 1 already saved") and unticked(tab) == ["dbo"]
    expect reviewed(tab) == ["dbo", "Order Details", "OrderID", "Unit Price", "icd_code", "by_code"]
    for name in ["dbo", "OrderID", "by_code"] { tab.click("Save {name}") }

    // A search hides rows, and leaves their ticks.
    tab.type("Search new names", "unit")
    expect becomes_true(1s, () => reviewed(tab) == ["Unit Price"])
    tab.click("Save 4 ticked names")
    expect saved_by(ann).map(name => "{name.kind.stem} {name.text}") == [
      "column VISITS",
      "name dbo",
      "table Order Details",
      "column Unit Price",
      "column icd_code",
    ]
  })
}

test "a quote that never closes is reported with its line, and the last review goes" {
  play(() => {
    tab = reading(joined("ann"), from_others)
    expect reviewed(tab).size == 7
    tab.paste("Schema dump", "\nSELECT 'oops")
    tab.click("Find names")
    expect tab.texts(css(".form-error"))
      == ["The quote that opens on line 6 never closes, so nothing was found."]
    expect tab.count(css(".review")) == 0
  })
}

test "SQL's own words start unticked, and what can't be a name is shown and isn't saved" {
  play(() => {
    ann = joined("ann")
    long = "x".repeat(129)
    tab = reading(ann, "CREATE TABLE \"Order\" (\"to\" int, \"?\" int, {long} int, order_id int)")
    expect unticked(tab) == ["Order", "to"]
    expect tab.texts(css(".unusable li")) == ["“?”", "“{long}”"]
    tab.click("Save 1 ticked name")
    expect saved_by(ann) == columns(["order_id"])
  })
}

fn without_columns(tab: BrowserTab) -> List<Text> { tab.texts(css(".review .no-columns li")) }

test "a clustered table's columns are saved and hidden, and it gets no notice" {
  play(() => {
    ann = joined("ann")
    tab = reading(
      ann,
      "create or replace TABLE PATIENTS cluster by (DOB)(DOB DATE, PROGNOSIS TEXT);",
    )
    expect reviewed(tab) == ["PATIENTS", "DOB", "PROGNOSIS"] and tab.count(css(".no-columns")) == 0
    tab.click("Save 3 ticked names")
    expect previewed(write_question(ann, "Filtering patients by prognosis is slow"))
      == ["Slow", "Filtering table_1 by column_1 is slow"]
  })
}

test "a table that gives no column is named in a notice, even once it's saved" {
  play(() => {
    ann = joined("ann")
    dump = """
      CREATE TABLE old_visits AS SELECT max(dob) FROM visits;
      CREATE TABLE wards (bed int);
      CREATE VIEW free_beds AS SELECT 1;
      """

    tab = reading(ann, dump)
    expect without_columns(tab) == ["“old_visits”"]
    notice = tab.texts(css(".no-columns"))
    expect notice[0].contains("Add its columns by hand")
    tab.click("Save 4 ticked names")
    expect saved_by(ann)
      == tables(["old_visits", "wards"]) + columns(["bed"]) + tables(["free_beds"])

    tab.paste("Schema dump", dump)
    tab.click("Find names")
    expect tab.is_visible("Found 0 new names, and 4 already saved")
    expect tab.texts(css(".no-columns")) == notice
  })
}

test "ticks on every page of a review are saved, unless they'd pass the limit" {
  set_time_limit(2m)
  play(() => {
    ann = joined("ann")
    save(ann, numbered(9_900))
    tab = reading(ann, "CREATE TABLE t ({List.filled_by(100, i => "x{i} int").join(", ")})")
    tab.click("Save 101 ticked names")
    expect tab.texts(css(".form-error")) == [limits.too_many_saved_names]
    expect saved_by(ann).size == 9_900
    wait(1s)
    tab.click("Save t")
    tab.click("Save 100 ticked names")
    expect saved_by(ann).size == 10_000
  })
}

test "a dump may have 1,000,000 characters" {
  set_time_limit(2m)
  play(() => {
    tab = reading(joined("ann"), "CREATE TABLE t -- " + "é".repeat(999_982))
    expect reviewed(tab) == ["t"]
    tab.paste("Schema dump", "x")
    tab.click("Find names")
    expect tab.has_text(css(".form-error"), "That's 1,000,001 characters")
  })
}

fn says_unread(tab: BrowserTab) -> Bool { tab.screen().contains("hasn't been read") }

const first_dump = "CREATE TABLE patients (dob date);"
const second_dump = "CREATE TABLE referrals (prognosis text);"

test "saving one dump's names leaves another that hasn't been read, and says so" {
  unread: Text = each("{second_dump}", "{first_dump}\n{second_dump}")
  play(() => {
    ann = joined("ann")
    tab = reading(ann, first_dump)
    tab.type("Schema dump", unread)
    tab.click("Save 2 ticked names")
    expect saved_by(ann) == tables(["patients"]) + columns(["dob"])
    expect tab.value("Schema dump") == unread and says_unread(tab)
    tab.click("Tickets")
    expect tab.address() == "/names"

    tab.click("Find names")
    expect reviewed(tab) == ["referrals", "prognosis"] and not says_unread(tab)
    wait(1s)
    tab.click("Save 2 ticked names")
    expect saved_by(ann).size == 4 and tab.value("Schema dump") == "" and not says_unread(tab)
  })
}

type Change = none_made | paste_over | paste_below | clear | paste_first_again

// Returns what the field then has.
fn make(tab: BrowserTab, change: Change, dump: Str) -> Text {
  before = tab.value("Schema dump")
  after: Text = match change {
    :none_made => return before
    :paste_over => dump
    :paste_below => before + dump
    :clear => ""
    :paste_first_again => first_dump
  }

  tab.type("Schema dump", after)
  after
}

test "the field only loses the text whose names were saved, whatever is done before or meanwhile" {
  set_time_limit(2m)
  (before, meanwhile, reads_meanwhile) = (each(Change.all), each(Change.all), each(false, true))
  play(() => {
    ann = joined("ann")
    tab = reading(ann, first_dump)
    _ = make(tab, before, second_dump)
    tab.set_network(:lost_request(99))
    tab.click("Save 2 ticked names")
    typed = make(tab, meanwhile, "CREATE TABLE wards (bed int);")
    if reads_meanwhile { tab.click("Find names") }
    expect saved_by(ann).is_empty()
    tab.set_network(:ok)
    wait(15s)
    expect saved_by(ann) == tables(["patients"]) + columns(["dob"])

    left: Str = if typed == first_dump { "" } else { typed }
    expect tab.value("Schema dump") == left
    expect says_unread(tab) == (left != "" and not reads_meanwhile)
    expect (tab.count(css(".review")) == 1) == (reads_meanwhile and typed != first_dump)
    tab.click("Tickets")
    expect (tab.address() == "/names") == (left != "")
  })
}
