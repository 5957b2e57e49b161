#!/usr/bin/env python3
"""Saves a race, and then starts releases with other rules on it.

A release has to start just if it can replay every saved race, to the same times and places. This
takes real builds, since the store sees all the programs in one test as the same release.
"""
import json, os, shutil, subprocess, tempfile, time, urllib.request, uuid
from pathlib import Path

PROJECT = Path(__file__).resolve().parent.parent
SITE = os.environ["URL"]
browser = urllib.request.build_opener(urllib.request.HTTPCookieProcessor())


def build(folder, rule, new_rule):
    left_out = shutil.ignore_patterns(".git", "tmp", "out", "data")
    shutil.copytree(PROJECT, folder, ignore=left_out)
    game = folder / "share/game.stet"
    assert rule in game.read_text()
    game.write_text(game.read_text().replace(rule, new_rule))
    subprocess.run(["stet", "build"], cwd=folder, check=True, capture_output=True)
    return folder / "tmp/main"


def call(name, **arguments):
    headers = {"content-type": "application/json", "idempotency-key": str(uuid.uuid4())}
    body = json.dumps(arguments).encode()
    request = urllib.request.Request(f"{SITE}/_calls/{name}", body, headers)
    return json.loads(browser.open(request).read() or "null")


def serves(program, data, visit=lambda: None):
    """Returns whether the program starts. If it does, this calls `visit`, and then stops it."""
    settings = {
        "DATA": str(data),
        "ADMIN_EMAIL": "admin@example.com",
        "ADMIN_PASSWORD": "a-long-password",
    }
    server = subprocess.Popen([program], env=os.environ | settings, stderr=subprocess.DEVNULL)
    try:
        for _ in range(300):
            if server.poll() is not None:
                return False
            try:
                browser.open(f"{SITE}/healthz")
            except OSError:
                time.sleep(0.1)
                continue
            visit()
            return True
        raise TimeoutError("it neither started nor stopped")
    finally:
        server.terminate()
        server.wait()


def save_race():
    """A bee finishes its own route on the usual course in 80 s."""
    call("account/sign_in", email="admin@example.com", password="a-long-password")
    id = call("races/host", title="Derby")
    call("lobby/add_bee", id=id)
    race = call("races/one", id=id)
    players = [entrant["player"] for entrant in race["entrants"]]
    call("lobby/start", id=id, seen={"course": race["course"], "players": players})
    call("moves/drop_out", id=id)


with tempfile.TemporaryDirectory() as top:
    data = Path(top, "data")
    today = os.environ["PROGRAM"]
    shorter = build(Path(top, "shorter"), "time_limit = 600", "time_limit = 100")
    too_short = build(Path(top, "too_short"), "time_limit = 600", "time_limit = 60")
    cheaper = build(Path(top, "cheaper"), "fresh_seconds = 5", "fresh_seconds = 4")
    assert serves(today, data, save_race)
    assert not serves(too_short, data), "a release started on a race that it can't replay"
    assert not serves(cheaper, data), "a release started that changes a finished race's time"
    assert serves(shorter, data) and serves(today, data)

    # Nobody has to open or move in an old race for its result to be kept.
    old_data = shutil.copytree(PROJECT / "src/first_release", Path(top, "old_data"))
    assert serves(today, old_data)
    assert not serves(cheaper, old_data), "a release started that changes an old race's time"
    assert serves(shorter, old_data)
