// README.md's example, step by step. Change the two together.
import test_tabs { css, open_tab }
import server/scenarios { becomes_true }
import ./account { join_by_form, sign_in_by_form }
import ./main { play }
import ./page_helpers { list_names, previewed }

test "a ticket goes from the question to the copied answer" with scenarios, test_tabs {
  play(() => {
    customer = open_tab("/")
    join_by_form(customer, "ann")
    customer.click("Ask a question")
    list_names(customer, "Tables", "patients")
    list_names(customer, "Columns", "dob")
    customer.type("Subject", "patients is slow")
    customer.type("Question", "SELECT * FROM patients WHERE dob < '1950-01-01';")
    expect previewed(customer)
      == ["table_1 is slow", "SELECT * FROM table_1 WHERE column_1 < '1950-01-01';"]
    customer.click("Send to support")

    admin = open_tab("/", browser: "private window")
    sign_in_by_form(admin, "admin", "a-password")
    admin.click("table_1 is slow")
    admin.type("Your reply", "table_1 needs an index:\nCREATE INDEX ON table_1 (column_1);")
    admin.click("Send reply")

    expect becomes_true(15s, () => customer.is_visible("patients needs an index:"))
    customer.click(css(".from-support button[aria-label='Copy code']"))
    expect customer.copied() == "CREATE INDEX ON patients (dob);"
  })
}
