#!/usr/bin/env python3
"""Fills the saved list in several ways on the built server, and times sending with each.

Nobody else can save while a text is swapped, so each is compared with the costliest message with no
list, on the same machine.
"""
import time

import built_server

LETTER = "\U00020000"
QUESTION = "SELECT patient_ref_17, count(*) FROM visits WHERE taken_at > now(); " * 290
TEN_WORDS = [" ".join("éáíó"[n >> 2 * place & 3] for place in range(10)) for n in range(10_000)]
ALIKE = ["é" + "".join("#%"[n >> bit & 1] for bit in range(14)) for n in range(10_000)]

# Each list, a message, and how many times as long as the costliest with no list it may take.
CASES = {
    "a real schema": ([f"patient_ref_{n}" if n % 5 else f"Amount {n} (incl. VAT)" for n in range(10_000)], QUESTION, 1),
    "the longest names": ([f"{LETTER} " * 9 + chr(0x20001 + n) * 110 for n in range(10_000)], f"{LETTER} " * 10_000, 5),
    "the longest words": ([chr(0x20001 + n) * 128 for n in range(10_000)], "é " * 10_000, 5),
    "names whose words are all in the text": (TEN_WORDS, "á í ó " + "é " * 9_997, 5),
    "long names whose words are all in the text": (
        [" ".join(word * 11 for word in name.split()) for name in TEN_WORDS],
        " ".join(word * 11 for word in "áíóé") + " é" * 9_970,
        20,  # Every one of them has to be looked for, which takes about ten times as long.
    ),
    "names that differ only in their signs": (ALIKE, "é " * 10_000, 5),
    "the same, with signs in the text": (ALIKE, "é# " * 6_666, 5),
}


def seconds_for(customer, ticket, body, added=(), enough=0):
    """The slower of a question and a follow-up, each at its best of five tries or its first that's `enough`.

    The preview is wrong, so all the work is done and nothing is saved.
    """
    calls = {
        "opening/open": built_server.question(added, body, ""),
        "follow_ups/send": {"id": ticket, "added": built_server.columns(added), "body": body, "previewed": ""},
    }

    def best(path):
        times = []
        while len(times) < 5 and not (times and times[-1] <= enough):
            start = time.monotonic()
            status, refusal = customer.post(path, **calls[path])
            times.append(time.monotonic() - start)
            assert status == 400 and "Check the preview" in refusal["message"], (status, refusal)
        return min(times)

    return max(best(path) for path in calls)


with built_server.running() as (customer, admin):
    ticket = customer.open_ticket([], "Hello", "Hello")
    costliest = seconds_for(customer, ticket, "é " * 10_000, added=["é " * 9 + "z"])
    print(f"{costliest:.3f} s for the costliest message with no list")
    too_slow = []
    for label, (names, body, most_times) in CASES.items():
        customer.replace_saved_names(names)
        customer.call("saved_names/put_back", name=customer.call("saved_names/free", text=names[-1], id=ticket))
        assert [name["text"] for name in customer.call("saved_names/list")] == names
        seconds = seconds_for(customer, ticket, body, enough=most_times * costliest)
        print(f"{seconds:.3f} s with {label}")
        if seconds > most_times * costliest:
            too_slow.append(label)
        customer.call("saved_names/remove", text=names[0])

    customer.replace_saved_names(CASES["a real schema"][0])
    hidden = QUESTION.replace("patient_ref_17", "column_1")
    ticket = customer.open_ticket([], QUESTION, hidden)
    assert admin.call("desk/ticket", id=ticket)["entries"][0]["body"] == hidden
    with open("server.log") as log:
        assert "patient_ref" not in log.read(), "a saved name was logged"
    print({path: f"{seconds:.3f} s" for path, seconds in built_server.slowest.items()})
    assert not too_slow, too_slow
