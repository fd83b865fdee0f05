#!/usr/bin/env python3
"""Fills one ticket to every limit on the built server, which starts with no data and prints its mail.

The stand-ins are worked out here by hand, and the server refuses a preview that differs from its
own. So this also checks its numbering, and that the largest ticket fits in a request's time.
"""
import json

import built_server

NAMES = [f"secret_{i:03}" for i in range(500)]


def fill_a_ticket(customer, admin):
    # Every name in two spellings makes the 1,000 stand-ins that a ticket may have.
    filler = " a" * 4_500
    written = " ".join(f"{name} {name.upper()}" for name in NAMES) + filler
    hidden = " ".join(f"column_{n} COLUMN_{n}" for n in range(1, 501)) + filler
    assert 19_990 < len(written) <= 20_000
    ticket = customer.open_ticket(NAMES, written, hidden)
    for _ in range(199):
        customer.call("follow_ups/send", id=ticket, added=[], body=written, previewed=hidden)

    seen = admin.call("desk/ticket", id=ticket)
    assert [entry["body"] for entry in seen["entries"]] == [hidden] * 200
    assert "secret_" not in json.dumps(seen).lower()
    assert len(customer.call("tickets/one", id=ticket)["glossary"]["swaps"]) == 1_000
    search = {"search": "secret_001", "filter": "", "sort": "", "page": 1, "page_size": 25}
    assert admin.call("queue/list", tray="everything", query=search)["total"] == 0
    with open("server.log") as log:
        assert "secret_" not in log.read().lower(), "a private name was logged"


def send_the_costliest_texts(customer, admin):
    """Each name is as long as it can be, in letters of four bytes, and every word nearly begins one."""
    letter = "\U00020000"
    names = [f"{letter} " * 9 + chr(0x20001 + i) * 110 for i in range(500)]
    assert len(names[0]) == 128
    written, hidden = f"{letter} " * 9_936 + names[-1], f"{letter} " * 9_936 + "column_1"
    assert len(written) == 20_000
    ticket = customer.open_ticket(names, written, hidden)
    customer.call("follow_ups/send", id=ticket, added=[], body=written, previewed=hidden)
    assert [entry["body"] for entry in admin.call("desk/ticket", id=ticket)["entries"]] == [hidden] * 2


with built_server.running() as (customer, admin):
    fill_a_ticket(customer, admin)
    send_the_costliest_texts(customer, admin)
    print({path: f"{seconds:.3f} s" for path, seconds in built_server.slowest.items()})
