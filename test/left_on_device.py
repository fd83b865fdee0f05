#!/usr/bin/env python3
"""Types a made-up word in each of a customer's fields in Chromium, and searches the profile's files for them."""
import os
import pathlib
import time

import built_server
import chromium

PROFILE = pathlib.Path("profile").resolve()
typed = []


def enter(tab, selector, word, text="{}", press_enter=True):
    typed.append(word)
    tab.type_by_keyboard(selector, text.format(word))
    if press_enter:
        tab.press_enter(selector)


def files_with(word):
    def has_word(file):
        try:
            return any(word.encode(encoding) in file.read_bytes() for encoding in ["utf-8", "utf-16-le", "utf-16-be"])
        except FileNotFoundError:  # The browser may still be running.
            return False

    return [str(file.relative_to(PROFILE)) for file in PROFILE.rglob("*") if file.is_file() and has_word(file)]


kept = {}


def note_what_is_kept():
    for word in typed:
        if files := files_with(word):
            kept.setdefault(word, set()).update(files)


def linger():
    """The browser writes down a page's fields a few seconds after they change."""
    time.sleep(5)
    note_what_is_kept()


def follow_link(tab, path):
    tab.run(f"document.querySelector('nav a[href=\"{path}\"]').click()")
    tab.wait_for(f"location.pathname == '{path}' && document.querySelector('input[type=search]')")


def use_the_desk(tab):
    tab.visit("/new")
    enter(tab, "#names-table", "zqledger")
    enter(tab, "[name=subject]", "zqsubject", press_enter=False)
    enter(tab, "textarea", "zqquestion", "SELECT {} FROM zqledger;", press_enter=False)
    linger()
    tab.click_button("Send to support")
    tab.wait_for("document.querySelector('.message')")

    tab.click_button("Add private names")
    enter(tab, "#names-column", "zqlate")
    enter(tab, "textarea", "zqpayroll", "{} too", press_enter=False)
    linger()
    tab.click_button("Send follow-up")
    tab.wait_for(f"document.querySelectorAll('.message').length == 2 && !document.querySelector('{chromium.PREVIEW}')")

    follow_link(tab, "/")
    enter(tab, "input[type=search]", "zqbonus")
    linger()

    follow_link(tab, "/names")
    enter(tab, ".kept input[type=search]", "zqsalary")
    enter(tab, "#names-name", "zqsaved")
    enter(tab, "textarea", "zqdump", "CREATE TABLE {} (a int);", press_enter=False)
    tab.click_button("Find names")
    enter(tab, ".review input[type=search]", "zqreview")
    linger()
    tab.click_button("Save 2 ticked names")
    tab.wait_for("!document.querySelector('.review')")
    tab.click_button("Save names")
    tab.wait_for("!document.querySelector('.chip')")

    tab.click_to_load("Sign out")
    tab.wait_for("document.querySelector('.sign-in')")


if not chromium.PROGRAM:
    pathlib.Path(os.environ["SKIP_FILE"]).write_text("Chromium isn't installed.")
    raise SystemExit

with built_server.running() as (customer, _):
    customer.replace_saved_names(["dob"])
    with chromium.Tab(built_server.ORIGIN, customer.cookie, PROFILE) as tab:
        use_the_desk(tab)
        tab.close_browser()

note_what_is_kept()
assert files_with("Saved names"), "the browser's history wasn't found, so this search shows nothing"
assert not kept, kept
