// Tickets that were saved while $$ was still part of a word. older_store/ is the store as that
// build left it, with Ann's two tickets.
import test_tabs { css }
import server/scenarios { TestClient, anonymous, checkpoint, kill, start, write_file }
import ../share/names { tables }
import ./account { mailed_code, signed_in }
import ./call_helpers { following_up, read_by, replying, save, saved_by }
import ./main { play }
import ./page_helpers { previewed }
import ./reset
import ./tickets

with scenarios, test_tabs

const older_store = embed "older_store/"

// It lists `patients`, and each of its texts has $$table_1$$ as it was typed.
const about_patients = "FRKX-S3WN"

// It lists names that would now be listed otherwise, or not at all.
const with_older_names = "HKGJ-5WQ4"
const eleven_words = "a$$b$$c$$d$$e$$f$$g$$h$$i$$j$$k"

// The scene is given Ann and an admin.
fn play_on_older_store(scene: fn(TestClient, TestClient)) {
  play(() => {
    kill()
    for (name, contents) in older_store { write_file("data/{name}", contents) }
    start([])
    scene(with_new_password("ann"), with_new_password("admin"))
  })
}

// A scene can't check a password that the built server saved.
fn with_new_password(name: Str) -> TestClient {
  since = checkpoint()
  anonymous().send(Server.reset.send_link("{name}@example.com"))
  anonymous().send(Server.reset.set_password(mailed_code(name, since), "a-password"))
  signed_in(name)
}

test "both sides read an older ticket just as they did" {
  play_on_older_store((ann, admin) => {
    ours = admin.open_tab("/queue/{about_patients}")
    expect ours.texts(css("h1, .prose")) == [
      "table_1 or $$table_1$$?",
      "table_1 and $$table_1$$",
      "Is table_1 the same as $$table_1$$?",
    ]
    expect ours.count(css("h1 mark, .prose mark")) == 3

    theirs = ann.open_tab("/")
    theirs.click("patients or $$table_1$$?")
    expect theirs.texts(css("h1, .prose")) == [
      "patients or $$table_1$$?",
      "patients and $$table_1$$",
      "Is patients the same as $$table_1$$?",
    ]
    theirs.click(css(".from-customer button[aria-label='Copy the whole message']"))
    expect theirs.copied() == "patients and $$table_1$$"
  })
}

test "what's added to an older ticket follows today's rule, and the rest reads as it did" {
  play_on_older_store((ann, admin) => {
    ann.send(following_up(ann, about_patients, "$$patients$$ isn't $$table_1$$"))
    admin.send(replying(admin, about_patients, "Try $$TABLE_1$$ or $$word_1$$"))
    kill()
    start([])
    expect read_by(admin, about_patients)[2] == "$$table_1$$ isn't $$word_1$$"
    expect ann.open_tab("/tickets/{about_patients}").texts(css("h1, .prose")) == [
      "patients or $$table_1$$?",
      "patients and $$table_1$$",
      "Is patients the same as $$table_1$$?",
      "$$patients$$ isn't $$table_1$$",
      "Try $$patients$$ or $$table_1$$",
    ]
  })
}

test "older names stay as they were listed, and are still replaced" {
  play_on_older_store((ann, admin) => {
    expect ann.send(Server.tickets.names_from(with_older_names))
      == tables(["wards$$", "$$beds", eleven_words, "$$", "Amount (USD"])
    ann.send(
      following_up(
        ann,
        with_older_names,
        `wards$$ $$beds a$$b$$c$$d$$e$$f$$g$$h$$i$$j$$k "Amount (USD)"`,
      )
    )
    expect read_by(admin, with_older_names) == List.filled(2, `table_1 table_2 table_3 "Table_4)"`)

    tab = ann.open_tab("/new?like={with_older_names}")
    tab.type("Question", "$$beds, wards$$")
    expect previewed(tab) == ["$$table_1, table_2$$"]
    expect tab.has_text(css(".alert"), "can't be a name")
  })
}

test "older names are saved as if they had just been typed, and the page says which can't be" {
  play_on_older_store((ann, _) => {
    tab = ann.open_tab("/tickets/{with_older_names}")
    tab.click("Save these names")
    expect saved_by(ann) == tables(["wards", "beds", "Amount (USD"])
    expect tab.is_visible("“$$” can no longer be a name, so it wasn't saved.")
    expect tab.is_visible("“{eleven_words}” can no longer be a name, so it wasn't saved.")
  })
}

test "a saved name is hidden on an older ticket too, and the rest reads as it did" {
  play_on_older_store((ann, admin) => {
    save(ann, tables(["visits"]))
    tab = ann.open_tab("/tickets/{about_patients}")
    before = tab.texts(css(".prose"))
    tab.type("Follow up", "patients, $$visits$$")
    tab.click("Send follow-up")
    expect read_by(admin, about_patients)[2] == "table_1, $$table_2$$"
    expect tab.texts(css(".prose")) == before + ["patients, $$visits$$"]
  })
}
