#!/usr/bin/env python3
"""Runs a collection of 1,000 styles, several times a real one, through the built server.

Each of 100 fabrics has ten styles and nothing to spare, and one style of each fabric needs a style
of the fabric before. So the first style takes all the others with it, over 199 rounds.
"""
import http.client
import json
import os
import subprocess
import time
import uuid

PORT = int(os.environ["PORT"])
EMAIL, PASSWORD = "director@example.com", "a-long-password"
session = {}


def call(name, status=200, **arguments):
    connection = http.client.HTTPConnection("127.0.0.1", PORT, timeout=60)
    headers = {"content-type": "application/json", "idempotency-key": uuid.uuid4().hex, **session}
    connection.request("POST", f"/_calls/{name}", json.dumps(arguments), headers)
    reply = connection.getresponse()
    body = reply.read()
    assert reply.status == status, (name, reply.status, body[:300])
    if cookie := reply.getheader("set-cookie"):
        session["cookie"] = cookie.split(";")[0]
    return json.loads(body)


def seconds_and_result(name, **arguments):
    start = time.monotonic()
    result = call(name, **arguments)
    return time.monotonic() - start, result


def timed(name, **arguments):
    seconds, result = seconds_and_result(name, **arguments)
    print(f"{name}: {seconds:.2f} s")
    return result


def sign_in():
    for _ in range(200):
        try:
            return call("account/sign_in", email=EMAIL, password=PASSWORD)
        except ConnectionError:
            time.sleep(0.1)
    raise SystemExit("The server didn't start.")


def enter_collection():
    director_id = call("people/list")[0]["id"]
    category_id = call("categories/add", details={"name": "All", "merchandiser_id": director_id})
    style_ids = []
    for fabric in range(100):
        cloth = {"name": f"F{fabric}", "mill": f"M{fabric % 7}", "minimum": 1000, "price": 12.5}
        fabric_id = call("fabrics/add", details=cloth)
        for style in range(10):
            details = {
                "name": f"S{fabric}-{style}",
                "fabric_id": fabric_id,
                "meters_each": 1,
                "price": 100,
                "quantity": 100,
                "partner_id": style_ids[-1] if style == 0 and style_ids else None,
            }
            style_ids.append(call("styles/add", category_id=category_id, details=details))
    return category_id, style_ids


def check_padding(cut_id):
    """Ids that add nothing to a cut mustn't change its answer, or multiply the work.

    Each list is nearly the 1 MB that a request may be.
    """
    paddings = {
        "one unknown id": ["0" * 32] * 25_000,
        "many unknown ids": [f"{number:x}" for number in range(100_000)],
        "the same style": [cut_id] * 25_000,
    }
    for name in ["what_if/chain", "what_if/preview"]:
        plain_seconds, plain = seconds_and_result(name, cut_ids=[cut_id])
        for kind, padding in paddings.items():
            seconds, padded = seconds_and_result(name, cut_ids=padding + [cut_id])
            assert padded == plain, (name, kind)
            assert seconds < 5 * plain_seconds + 2, f"{name} with {kind} took {seconds:.1f} s"


def check_buying(style_ids):
    """One style of each fabric is cut, and all 100 fabrics are bought up."""
    fabric_ids = [listed["fabric"]["id"] for listed in call("fabrics/list")]
    padded = fabric_ids + [f"{number:x}" for number in range(100_000)]
    cut_ids = style_ids[5::10]
    assert len(timed("what_if/preview", cut_ids=cut_ids)["rescues"]) == 100
    preview = timed("what_if/preview", cut_ids=cut_ids, buy_ids=fabric_ids)
    assert timed("what_if/preview", cut_ids=cut_ids, buy_ids=padded) == preview
    assert len(preview["chain"]["rounds"]) == 1 and len(preview["chain"]["purchases"]) == 100

    cut_id = timed("cuts/make", previewed=preview["chain"], note="")
    total = timed("orders/by_mill")["total"]
    assert (total["length"], total["surplus"], total["cost"]) == (100_000, 10_000, 1_250_000)
    timed("surplus/withdraw", fabric_id=fabric_ids[0], id=cut_id)
    assert timed("orders/by_mill")["total"]["length"] == 99_000
    own_id = timed("surplus/approve", fabric_id=fabric_ids[0], shown={"length": 100, "price": 12.5})
    timed("cuts/undo", id=cut_id)
    assert sum(listed["surplus"] for listed in timed("fabrics/list")) == 100
    call("surplus/withdraw", fabric_id=fabric_ids[0], id=own_id)


def check_joint_offers():
    """All but one style of each fabric need a style of the next, round all 100 fabrics.

    The remaining one is cut, so each fabric only helps with the 99 others.
    """
    call("sample/load")
    category_id, style_ids = enter_collection()
    lines = {line["id"]: line for line in call("worksheet/of_category", id=category_id)["lines"]}
    for at, style_id in enumerate(style_ids):
        was = lines[style_id]["details"]
        now = {**was, "partner_id": style_ids[(at + 10) % 1000] if at % 10 else None}
        call("styles/update", id=style_id, change={"was": was, "now": now})

    rescues = timed("what_if/preview", cut_ids=style_ids[::10])["rescues"]
    figures = [(len(it["others"]), it["lacking"], it["styles_kept"]) for it in rescues]
    assert figures == [(99, 100, 900)] * 100
    call("sample/remove", counted=style_ids)


def check_sample():
    call("sample/load")
    _, style_ids = enter_collection()
    assert timed("sample/added_styles") == style_ids
    assert "Nothing was removed" in str(call("sample/remove", status=400, counted=style_ids[:-1]))
    timed("sample/remove", counted=style_ids)


def check_removal(category_id, style_ids):
    """The last style is removed and entered again. S98-9 can't be, since S99-0 needs it."""
    assert "needed by S99-0" in str(timed("styles/removal", status=400, id=style_ids[-11]))
    removal = timed("styles/removal", id=style_ids[-1])
    assert (removal["sales"], removal["fabric"], removal["short_by"]) == (10_000, "F99", 100)
    assert "by more" in str(timed("styles/remove", status=400, asked=removal["style"], warned_of=99))
    timed("styles/remove", asked=removal["style"], warned_of=removal["short_by"])
    assert call("orders/by_mill")["total"]["length"] == 99_000
    style_ids[-1] = call("styles/add", category_id=category_id, details=removal["style"]["details"])


def cut(style_id):
    return call("cuts/make", previewed=call("what_if/chain", cut_ids=[style_id]), note="")


def check_older_undo(category_id, first_id):
    """An extra style on the last fabric can't come back from under the longest chain."""
    last = call("worksheet/of_category", id=category_id)["lines"][-1]["details"]
    older_id = cut(call("styles/add", category_id=category_id, details={**last, "name": "Extra"}))
    cut(first_id)
    assert "F99 fell short in the later cut of S0-0" in str(timed("cuts/undo", status=400, id=older_id))


def check():
    sign_in()
    check_sample()
    check_joint_offers()
    category_id, style_ids = enter_collection()
    assert timed("collection/overview")["styles"][0]["also_lost"] == 999
    assert len(timed("worksheet/of_category", id=category_id)["lines"]) == 1000

    check_padding(style_ids[0])
    check_buying(style_ids)
    check_removal(category_id, style_ids)

    chain = timed("what_if/preview", cut_ids=style_ids[:1])["chain"]
    assert len(chain["rounds"]) == 200
    cut_id = timed("cuts/make", previewed=chain, note="")
    assert {style["status"] for style in call("collection/overview")["styles"]} == {"dropped"}
    timed("cuts/undo", id=cut_id)
    assert {style["status"] for style in call("collection/overview")["styles"]} == {"in_plan"}
    check_older_undo(category_id, style_ids[0])


settings = {**os.environ, "ADMIN_EMAIL": EMAIL, "ADMIN_PASSWORD": PASSWORD}
server = subprocess.Popen([os.environ["PROGRAM"]], env=settings, stderr=subprocess.DEVNULL)
try:
    check()
finally:
    server.terminate()
    server.wait()
