#!/usr/bin/env python3
"""Times typing and sending in Chromium with no saved names and with 10,000, frees a name, and reads a full dump.

Run `stet build`, and then this.
"""
import itertools
import json
import statistics
import time

from timing import MOST_SECONDS, PREVIEW, previews, running, seconds_for, shows, tab_for

# A full list may add half, and then this many seconds, to a key and to a send.
KEY_ALLOWANCE, SEND_ALLOWANCE = 0.1, 0.3

LINE = "SELECT patient_ref_17, count(*) FROM visits WHERE taken_at > now(); "
WORDS = "net gross unit line item ship bill sell buy post due paid tax code name no amount price qty rate city zone".split()
MESSAGES = {size: ", ".join(WORDS) + " " + LINE * count for size, count in [("short", 5), ("full", 290)]}
LISTS = {
    "no saved names": [],
    "a real schema": [f"patient_ref_{n}" if n % 5 else f"Amount {n} (incl. VAT)" for n in range(10_000)],
    "the longest names": [f"näme_{n:06}" + " abcdefghijkl" * 9 for n in range(10_000)],
    "names made of the text's words": [" ".join(name) for name in itertools.product(WORDS, repeat=3)][:10_000],
}

# Keeps the body of every request that the page makes from now on.
RECORD_CALLS = """{
    const original = fetch;
    window.bodies = [];
    window.fetch = (address, options) => {
        new Request(address, options).text().then(body => bodies.push(address + body));
        return original(address, options);
    };
}"""


def write(tab, message):
    """Returns how long the paste took, and a usual key."""
    paste = seconds_for(tab, lambda: tab.type("textarea", message), previews("now();"))
    keys = [seconds_for(tab, lambda: tab.type("textarea", "z"), previews("z" * (n + 1))) for n in range(9)]
    return paste, statistics.median(keys)


def time_a_ticket(customer, message):
    times = {}
    with tab_for(customer) as tab:
        times["open"] = seconds_for(tab, lambda: tab.visit("/new"), "document.querySelector('textarea')")
        time.sleep(2)
        tab.type("[name=subject]", "Slow")
        times["paste"], times["key"] = write(tab, message)
        times["send"] = seconds_for(tab, lambda: tab.click_button("Send to support"), shows(".message", "zzz"))
        times["follow-up paste"], times["follow-up key"] = write(tab, message)
        sent = f"document.querySelectorAll('.message').length == 2 && !document.querySelector('{PREVIEW}')"
        times["follow-up send"] = seconds_for(tab, lambda: tab.click_button("Send follow-up"), sent)
    return times


def free_one_of_500(customer):
    names = LISTS["a real schema"]
    customer.replace_saved_names(names)
    message = (" = ".join(names[-500:]) + "; ").ljust(19_980, ".") + "now();"
    offered = "document.querySelectorAll('.offers button:not([aria-disabled=true])').length"
    with tab_for(customer) as tab:
        tab.visit("/new")
        tab.wait_for("document.querySelector('textarea')")
        time.sleep(2)
        print(f"{write(tab, message)[1]:5.2f} s for a key with 500 names to free", flush=True)
        for label, step, count in [
            ("free one", lambda: tab.click_button(names[-1]), 499),
            ("undo that", lambda: tab.click_button("Undo"), 500),
        ]:
            print(f"{seconds_for(tab, step, f'{offered} == {count}'):5.2f} s to {label}", flush=True)


def read_a_full_dump(customer):
    def columns(table):
        rest = "varchar(255) DEFAULT 'secret, é' NOT NULL, -- a ghost of some sort, which fills the line"
        return "".join(f'  "col {table} {n}" {rest}\n' for n in range(9))

    dump = "".join(f"CREATE TABLE t{table} (\n{columns(table)}  CHECK (true)\n);\n" for table in range(1_000))
    dump += "SELECT 1;" * ((1_000_000 - len(dump)) // 9)
    assert 999_990 < len(dump) <= 1_000_000
    customer.replace_saved_names([])
    with tab_for(customer) as tab:
        tab.visit("/names")
        tab.wait_for("document.querySelector('textarea')")
        time.sleep(2)
        tab.run(RECORD_CALLS)
        for label, step, condition in [
            ("paste a dump", lambda: tab.type("textarea", dump), "true"),
            ("read it", lambda: tab.click_button("Find names"), shows(".review", "Found 10,000 new names")),
            ("untick one", lambda: tab.run("document.querySelector('.tick input').click()"), shows(".review", "Save 9,999")),
            ("save", lambda: tab.click_button("Save 9,999 ticked names"), shows(".kept", "9,999 of")),
            ("search", lambda: tab.type(".kept input", "col 765 4"), "document.querySelectorAll('.kept tbody tr').length < 20"),
            ("remove one", lambda: tab.run("document.querySelector('.kept td button').click()"), shows(".kept", "9,998 of")),
        ]:
            print(f"{seconds_for(tab, step, condition):5.2f} s to {label}", flush=True)
        sent = json.dumps(tab.run("bodies"))
        assert "col 765 4" in sent and "secret" not in sent and "ghost" not in sent
        stored = tab.run("JSON.stringify([localStorage, sessionStorage])")
        assert "secret" not in stored and "col 765" not in stored


def read_tables_with_no_columns(customer):
    dump = "".join(f"CREATE TABLE t{table:05};" for table in range(50_000))
    assert len(dump) == 1_000_000
    with tab_for(customer) as tab:
        tab.visit("/names")
        tab.wait_for("document.querySelector('textarea')")
        tab.type("textarea", dump)
        seconds = seconds_for(tab, lambda: tab.click_button("Find names"), shows(".no-columns", "t49999"))
        print(f"{seconds:5.2f} s to name 50,000 tables that have no columns", flush=True)


too_slow = []
with running() as (customer, _):
    with_none = {}
    for label, names in LISTS.items():
        customer.replace_saved_names(names)
        for size, message in MESSAGES.items():
            times = time_a_ticket(customer, message)
            print(f"{label}, {size}:", ", ".join(f"{step} {seconds:.2f}" for step, seconds in times.items()), flush=True)
            usual = with_none.setdefault(size, times)
            for step, seconds in times.items():
                allowance = KEY_ALLOWANCE if "key" in step else SEND_ALLOWANCE if "send" in step else MOST_SECONDS
                if seconds > 1.5 * usual[step] + allowance:
                    too_slow.append((label, size, step))
    free_one_of_500(customer)
    read_a_full_dump(customer)
    read_tables_with_no_columns(customer)
assert not too_slow, too_slow
