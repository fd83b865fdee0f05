#!/usr/bin/env python3
"""Times every mix of costly earlier messages, names and follow-ups, on the built server.

Anyone can join, and nobody else can save while a follow-up is swapped. So none may take much longer
than a full message of ordinary words does on the same machine.
"""
import itertools
import time

import built_server

MOST_TIMES_AS_LONG = 5
SHORT = [f"n{i}" for i in range(490)]

# Earlier messages, as they're written and as engineers get them. The ticket lists the column "a b".
HISTORIES = {
    "ordinary words": [("x " * 10_000,) * 2] * 20,
    "the first 28,000 numbers": [
        (" ".join(f"column_{n + 1}" for n in range(first, first + 1_400)),) * 2 for first in range(0, 28_000, 1_400)
    ],
    "a name with wide gaps": [
        ("a" + "\u2003" * (19_000 + i) + "b", f"column_1_{i + 1}" if i else "column_1") for i in range(20)
    ],
    "words that all differ": [(" ".join(chr(0x20000 + i * 2_000 + n) for n in range(10_000)),) * 2 for i in range(20)],
}

# The names that the follow-up adds, beside the short ones.
NAMES = {
    "ten words": ["é " * 9 + "z"],
    "eight symbols": ["é" + "≠" * 8 + "z"],
    "126 symbols": ["é" + "≠" * 126 + "z"],
    "43 words between dollar signs": ["é$$" * 42 + "z"],
    "signs": ["(" + "é " * count + "é)" + " é" * (8 - count) + " é %" for count in range(9)],
}

BODIES = {
    "ordinary words": "é " * 10_000,
    "980 new stand-ins": " ".join(f"{name} {name.upper()}" for name in SHORT),
    "500 spellings of one name": " ".join(
        "a" + "".join(" \t"[i >> bit & 1] for bit in range(9)) + "b" for i in range(500)
    ) + "".join(f" column_1_{n}" for n in range(2, 1_000)),
    "symbols in two parts": "=\u0338" * 10_000,
    "dollar signs": "é$$" * 6_666,
    "brackets": "(é) " * 5_000,
    "marks out of order": "é " * 10 + "é" + "\u0301" * 9_900 + "\u0316" * 9_900,
}


def ticket_with(customer, history):
    ticket = customer.open_ticket(["a b"], "Hello", "Hello")
    for written, hidden in history:
        customer.call("follow_ups/send", id=ticket, added=[], body=written, previewed=hidden)
    return ticket


def seconds_for(customer, ticket, names, body, enough=0, short=SHORT):
    """The best of three tries, or the first that's quick `enough`.

    The preview is wrong, so all the work is done and nothing is saved.
    """
    added = built_server.columns(short + names)
    times = []
    for _ in range(3):
        start = time.monotonic()
        status, refusal = customer.post("follow_ups/send", id=ticket, added=added, body=body, previewed="")
        times.append(time.monotonic() - start)
        expected = "10 words" if names in (NAMES["126 symbols"], NAMES["43 words between dollar signs"]) else "Check the preview"
        assert status == 400 and expected in refusal["message"], (status, refusal)
        if times[-1] <= enough:
            break
    return min(times)


with built_server.running() as (customer, _):
    tickets = {label: ticket_with(customer, history) for label, history in HISTORIES.items()}
    usual = seconds_for(customer, tickets["ordinary words"], NAMES["ten words"], BODIES["ordinary words"])
    allowed, too_slow = MOST_TIMES_AS_LONG * usual, []
    for history, names, body in itertools.product(HISTORIES, NAMES, BODIES):
        seconds = seconds_for(customer, tickets[history], NAMES[names], BODIES[body], enough=allowed)
        if seconds > allowed:
            too_slow.append(f"{seconds:.2f} s for {body}, with a name of {names}, after {history}")

    # Every name has the same word, and only its signs tell it from the rest.
    alike = [f"é{'#' * hashes}{'%' * percents}" for hashes in range(1, 100) for percents in range(5)]
    for body in ["é " * 10_000, "é# " * 6_666, f"{alike[-1]} " * 190]:
        seconds = seconds_for(customer, tickets["ordinary words"], alike, body, enough=allowed, short=[])
        if seconds > allowed:
            too_slow.append(f"{seconds:.2f} s for names that differ only in their signs")
    assert not too_slow, "\n".join([f"ordinary words took {usual:.2f} s, but it took"] + too_slow)
