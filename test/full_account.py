#!/usr/bin/env python3
"""Fills one account to exactly its 50,000,000 bytes, on the built server."""
import built_server

EMOJI = "\U0001f600"


def ask(customer, body):
    return customer.post("opening/open", **built_server.question([], body, body))


def follow_up(customer, ticket, body):
    return customer.post("follow_ups/send", id=ticket, added=[], body=body, previewed=body)


def save(customer, *names):
    return customer.post("saved_names/add", added=[{"text": name, "kind": "other"} for name in names])


def is_accepted(reply):
    status, result = reply
    assert status < 300 or (status == 409 and "delete an old ticket" in result["message"]), reply
    return status < 300


with built_server.running() as (customer, admin):
    closed = []
    for _ in range(624):
        status, ticket = ask(customer, EMOJI * 20_000)
        assert status == 200, ticket
        customer.call("ending/close", id=ticket, seen=1)
        closed.append(ticket)
    assert not is_accepted(ask(customer, EMOJI * 20_000)), "a 625th ticket was accepted"
    assert not is_accepted(ask(customer, EMOJI * 19_843 + "abcd"))

    status, last = ask(customer, EMOJI * 19_843 + "abc")
    assert status == 200, last
    assert not is_accepted(follow_up(customer, last, "x"))
    assert not is_accepted(save(customer, "x"))
    admin.call("desk/reply", id=last, seen=1, body="Hello")
    admin.call("notes/add", id=last, body="Hmm")
    assert len(customer.call("tickets/mine")) == 625
    assert len(customer.call("tickets/one", id=last)["entries"]) == 2

    customer.call("ending/delete", id=closed.pop())
    assert is_accepted(follow_up(customer, last, "x"))

    # That leaves 80,000 bytes, which 200 of these names fill.
    names = [chr(0x20000 + n) * 100 for n in range(200)]
    assert not is_accepted(save(customer, *names, "x")) and customer.call("saved_names/list") == []
    assert is_accepted(save(customer, *names)) and is_accepted(save(customer, names[0]))
    assert not is_accepted(follow_up(customer, last, "x"))
    customer.call("saved_names/remove", text=names[0])
    assert is_accepted(follow_up(customer, last, "x"))

    # A name that's freed gives up its bytes, and can only be put back while they're still free.
    freed = customer.call("saved_names/free", text=names[1], id=last)
    assert is_accepted(follow_up(customer, last, "x" * 400))
    assert not is_accepted(customer.post("saved_names/put_back", name=freed))
    assert len(customer.call("saved_names/list")) == 198
    customer.call("saved_names/remove", text=names[2])
    assert is_accepted(customer.post("saved_names/put_back", name=freed))
    print({path: f"{seconds:.3f} s" for path, seconds in built_server.slowest.items()})
