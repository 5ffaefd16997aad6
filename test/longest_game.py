#!/usr/bin/env python3
"""Runs the largest puzzles through the built server.

It posts a dozen weights with every size of pan, plays a game that clears one weight at a time,
restarts the server, and reads the review back. Then it posts every fresh puzzle, plays each one's
perfect game on a twin, and times the offers and the team's page.
"""
import contextlib
import http.cookiejar
import json
import os
import subprocess
import time
import urllib.request
import uuid

URL = os.environ["URL"].rstrip("/")
ADMIN = {"email": "admin@example.com", "password": "a-long-test-password"}
browser = urllib.request.build_opener(
    urllib.request.ProxyHandler({}), urllib.request.HTTPCookieProcessor(http.cookiejar.CookieJar())
)


def call(export, **arguments):
    headers = {"Content-Type": "application/json", "Idempotency-Key": str(uuid.uuid4()), "Origin": URL}
    request = urllib.request.Request(f"{URL}/_calls/{export}", json.dumps(arguments).encode(), headers)
    with browser.open(request, timeout=30) as reply:
        return json.loads(reply.read() or "null")


def wait_until_up():
    for _ in range(300):
        with contextlib.suppress(OSError):
            return browser.open(f"{URL}/healthz", timeout=1).close()
        time.sleep(0.1)
    raise SystemExit("the server didn't start")


@contextlib.contextmanager
def server():
    settings = {"ADMIN_EMAIL": ADMIN["email"], "ADMIN_PASSWORD": ADMIN["password"]}
    process = subprocess.Popen([os.environ["PROGRAM"]], env=os.environ | settings)
    try:
        wait_until_up()
        call("account/sign_in", **ADMIN)
        yield
    finally:
        process.terminate()
        process.wait()


def post(puzzle):
    wording = {"title": "W" * 60, "note": "n" * 300}
    return call("trays/post", wording=wording, puzzle=puzzle, term="day")


def post_dozen(pan_limit):
    return post({"size": 12, "pan_limit": pan_limit})


def weigh_first_against(tray, turn, other):
    places = ["left"] + ["right" if weight == other else "tray" for weight in range(1, 12)]
    call("games/weigh", seen={"tray_id": tray, "number": turn}, weighing={"places": places})


with server():
    pars = []
    for pan_limit in range(1, 7):
        shown = call("trays/one", id=post_dozen(pan_limit))
        pars.append(shown["par"])
        call("trays/close", seen=shown)  # The next may be its twin.
    assert pars == [6, 4, 4, 3, 3, 3], pars

    tray = post_dozen(1)
    call("teams/start", name="Snails")
    call("games/sit_down", tray_id=tray)
    for turn in range(10):
        weigh_first_against(tray, turn, turn + 1)

with server():
    [standing] = call("standings/of_tray", tray_id=tray)
    assert (standing["place"], standing["weighings"]) == (1, 10), standing

    review = call("review/of_team", tray_id=tray, team_id=standing["team_id"])["review"]
    assert [len(each["ruled_out"]) for each in review["rounds"]] == [4] + [2] * 9, review
    assert review["culprit"] == 11, review

    offers, slowest, wins = 0, 0, []
    while True:
        began = time.monotonic()
        offer = call("fresh/find", in_form={"size": 12, "pan_limit": 6})
        slowest = max(slowest, time.monotonic() - began)
        if offer is None:
            break
        offers += 1
        shown = call("trays/one", id=post(offer))
        call("trays/close", seen=shown)
        perfect = call("review/of_par", tray_id=shown["id"])
        assert len(perfect["rounds"]) == shown["par"] and perfect["culprit"] is not None, shown

        twin = post(offer)
        call("games/sit_down", tray_id=twin)
        for turn, each in enumerate(perfect["rounds"]):
            call("games/weigh", seen={"tray_id": twin, "number": turn}, weighing=each["weighing"])
        call("trays/close", seen=call("trays/one", id=twin))
        wins.append(twin)

    assert offers == 333 - 2, offers  # The dozens of par 3 and par 4 were posted above.
    assert slowest < 2, slowest

    began = time.monotonic()
    results = call("results/of_team", team_id=standing["team_id"])
    assert time.monotonic() - began < 2
    assert (results["solved"], results["on_par"]) == (1 + offers, offers), results

    # The first win's tray is still open, so it has the latest closing time.
    assert [row["tray_id"] for row in results["latest"]] == [tray] + wins[::-1][:4], results
