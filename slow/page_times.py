#!/usr/bin/env python3
"""Times the page in Chromium on the largest tickets, and fails if any step takes too long.

Run `stet build`, and then this. It takes a few minutes, so it isn't among the scripts in test/.
"""
from timing import previews, running, seconds_for, shows, tab_for

LAST = "This is the last one that Ann has ever sent"  # It's also listed, as a name of ten words.
SHORT_NAMES = [f"secret_{i:03}" for i in range(500)]
LONG_NAMES = [f"name_{i:06}" + " abcdefghijkl" * 9 for i in range(500)]

# The names, and the text of every message as it's written and as engineers get it. Each has as
# much as it can of one thing that costs time, and leaves room for one more key.
SHAPES = {
    "1,000 stand-ins": (
        SHORT_NAMES,
        "".join(f"{name} {name.upper()} " for name in SHORT_NAMES) + "a " * 4_499,
        "".join(f"column_{n} COLUMN_{n} " for n in range(1, 501)) + "a " * 4_499,
    ),
    "every word replaced": (["a"], "a " * 9_999, "column_1 " * 9_999),
    "names of ten words": (LONG_NAMES, "a " * 9_999, "a " * 9_999),
    "words with accents": (LONG_NAMES, "é " * 9_999, "é " * 9_999),
    "2,222 boxes a message": (["a"], "DO ;\n\nx\n\n" * 2_222, "DO ;\n\nx\n\n" * 2_222),
}


def timed(label, tab, step, condition):
    print(f"  {seconds_for(tab, step, condition):5.1f} s  {label}", flush=True)


def read(tab, reader, path):
    timed(f"{reader} opens it", tab, lambda: tab.visit(path), "document.querySelector('.message .prose')")
    at_end = f"(scrollTo(0, document.body.scrollHeight), {shows('.message', LAST)})"
    timed(f"{reader} scrolls to the last message", tab, lambda: None, at_end)


def write(tab, what, written, hidden):
    timed(f"pastes {what}", tab, lambda: tab.type("textarea", written), previews(hidden))
    timed("types one more key", tab, lambda: tab.type("textarea", "z"), previews(hidden + "z"))


def list_a_name_late(tab):
    tab.click_button("Add private names")
    tab.wait_for("document.querySelector('#names-table')")
    tab.type("#names-table", LAST.lower())
    timed("lists a name late", tab, lambda: tab.press_enter("#names-table"), shows(".alert", f"already read {LAST}"))


def time_a_ticket(customer, admin, names, written, hidden):
    ticket = customer.open_ticket(names, written, hidden)
    for _ in range(197):
        customer.call("follow_ups/send", id=ticket, added=[], body=written, previewed=hidden)
    customer.call("follow_ups/send", id=ticket, added=[], body=LAST, previewed=LAST)

    with tab_for(admin) as tab:
        read(tab, "an engineer", f"/queue/{ticket}")
        timed("pastes a reply", tab, lambda: tab.type("textarea", hidden[:19_000] + " table_9"), shows(".alert", "table_9"))

    with tab_for(customer) as tab:
        tab.visit(f"/new?like={ticket}")
        tab.wait_for("document.querySelector('textarea')")
        write(tab, "a question", written, hidden)

    with tab_for(customer) as tab:
        read(tab, "its customer", f"/tickets/{ticket}")
        list_a_name_late(tab)
        write(tab, "a follow-up", written, hidden)


with running() as (customer, admin):
    for shape, texts in SHAPES.items():
        print(shape)
        time_a_ticket(customer, admin, *texts)
