// Tickets that were saved while $$ was still part of a word. older_store/ is the store as that
// build left it, with Ann's two tickets.
import test_tabs { css }
import server/scenarios { TestClient, anonymous, checkpoint, kill, start, write_file }
import ./account { mailed_code, signed_in }
import ./main { play }
import ./desk
import ./reset
import ./tickets

with scenarios, test_tabs

const older_store = embed "older_store/"

// It lists `patients`, and each of its texts has $$table_1$$ as it was typed.
const about_patients = "FRKX-S3WN"

// The scene is given Ann and an admin.
fn play_on_older_store(scene: fn(TestClient, TestClient)) {
  play(() => {
    kill()
    for (name, contents) in older_store { write_file("data/{name}", contents) }
    start([])
    scene(with_new_password("ann"), with_new_password("admin"))
  })
}

// A scene can't check a password that the built server saved.
fn with_new_password(name: Str) -> TestClient {
  since = checkpoint()
  anonymous().send(Server.reset.send_link("{name}@example.com"))
  anonymous().send(Server.reset.set_password(mailed_code(name, since), "a-password"))
  signed_in(name)
}

test "both sides read an older ticket just as they did" {
  play_on_older_store((ann, admin) => {
    ours = admin.open_tab("/queue/{about_patients}")
    expect ours.texts(css("h1, .prose")) == [
      "table_1 or $$table_1$$?",
      "table_1 and $$table_1$$",
      "Is table_1 the same as $$table_1$$?",
    ]
    expect ours.count(css("h1 mark, .prose mark")) == 3

    theirs = ann.open_tab("/")
    theirs.click("patients or $$table_1$$?")
    expect theirs.texts(css("h1, .prose")) == [
      "patients or $$table_1$$?",
      "patients and $$table_1$$",
      "Is patients the same as $$table_1$$?",
    ]
    theirs.click(css(".from-customer button[aria-label='Copy the whole message']"))
    expect theirs.copied() == "patients and $$table_1$$"
  })
}
