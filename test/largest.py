#!/usr/bin/env python3
"""Runs the largest exercise that the limits allow through the built server, and restarts it."""
import http.cookiejar
import json
import os
import re
import subprocess
import time
import urllib.error
import urllib.request

URL = os.environ["URL"]
PASSWORD = "a-long-password"
FEATURES = [f"feature {number}".ljust(30, ".") for number in range(12)]
VERDICTS = ["accept", "sort", "refuse"]


def wait_for(find):
    deadline = time.monotonic() + 60
    while time.monotonic() < deadline:
        try:
            if found := find():
                return found
        except OSError:
            pass
        time.sleep(0.1)
    raise TimeoutError


def start():
    settings = {"ADMIN_EMAIL": "admin@example.com", "ADMIN_PASSWORD": PASSWORD, "SMTP": "log"}
    with open("server.log", "a") as log:
        return subprocess.Popen(os.environ["PROGRAM"], env=os.environ | settings, stdout=log, stderr=log)


def stop(server):
    server.terminate()
    server.wait()


def wait_until_ready():
    wait_for(lambda: urllib.request.urlopen(f"{URL}/healthz"))


def new_client():
    opener = urllib.request.build_opener(urllib.request.HTTPCookieProcessor(http.cookiejar.CookieJar()))

    def call(export, **arguments):
        headers = {"content-type": "application/json", "origin": URL}
        request = urllib.request.Request(f"{URL}/_calls/{export}", json.dumps(arguments).encode(), headers)
        return json.load(opener.open(request, timeout=60))

    return call


def invite(manager, trainee):
    manager("people/invite", name="Ann", email="ann@example.com", role="trainee")
    link = wait_for(lambda: re.search(r"/reset#(\w+)", open("server.log").read()))
    trainee("reset/set_password", code=link[1], password=PASSWORD)
    trainee("account/sign_in", email="ann@example.com", password=PASSWORD)


def nth_load(number):
    features = [name for bit, name in enumerate(FEATURES) if (4095 - number) >> bit & 1]
    name = f"load {number}".ljust(80, ".")
    return {"name": name, "features": features, "verdict": VERDICTS[number % 3], "reason": "r" * 300}


def rule_for(load):
    conditions = [{"feature": name, "is_present": name in load["features"]} for name in FEATURES]
    return {"conditions": conditions, "verdict": load["verdict"]}


def open_exercise(manager, loads):
    id = manager("exercises/create", details={"title": "t" * 80, "briefing": "b" * 1000})
    for usual in manager("exercises/setup", id=id)["features"]:
        manager("features/remove", exercise_id=id, feature=usual)
    for name in FEATURES:
        manager("features/add", exercise_id=id, name=name)
    for load in loads:
        manager("loads/add", exercise_id=id, load=load)
    manager("stages/move", seen=manager("exercises/setup", id=id), stage="open")
    return id


def teach_in_rounds(manager, id, loads):
    """Has as many rounds as there can be, with one new load in each."""
    for load in loads:
        manager("loads/add", exercise_id=id, load=load)
        manager("stages/start_round", seen=manager("exercises/setup", id=id))


def take_back(manager, id):
    manager("stages/take_back_round", seen=manager("exercises/setup", id=id))


def take_back_every_round(manager, id, loads):
    """Goes down to round 1, and removes the loads that are then waiting."""
    for _ in loads[1:]:
        take_back(manager, id)
    setup = manager("exercises/setup", id=id)
    assert setup["round"] == 1 and [saved["load"] for saved in setup["waiting"]] == loads[1:]
    for saved in setup["waiting"]:
        manager("loads/remove", exercise_id=id, seen=saved)


def practice(trainee, id, loads):
    """Gets each load wrong in turn, and passes with the last run that's allowed."""
    right = [rule_for(load) for load in loads]
    for run in range(199):
        at = run % 60
        wrong = right[at] | {"verdict": VERDICTS[(at + 1) % 3]}
        trainee("practice/run", id=id, rules=right[:at] + [wrong] + right[at + 1:])
    trainee("practice/run", id=id, rules=right)


manager, trainee = new_client(), new_client()
loads = [nth_load(number) for number in range(60)]
server = start()
try:
    wait_until_ready()
    manager("account/sign_in", email="admin@example.com", password=PASSWORD)
    invite(manager, trainee)
    id = open_exercise(manager, loads[:1])

    # The last load is refused with no rule, which leaves room to accept 2,048 mixes that aren't loads.
    lacking = {"conditions": [{"feature": FEATURES[11], "is_present": False}], "verdict": "accept"}
    yard_rules = [rule_for(load) for load in loads[:59]] + [lacking]
    manager("yard_rules/set", exercise_id=id, change={"was": None, "now": yard_rules})
    teach_in_rounds(manager, id, loads[1:])
    take_back_every_round(manager, id, loads)
    teach_in_rounds(manager, id, loads[1:])
    practice(trainee, id, loads)

    stop(server)
    server = start()
    wait_until_ready()
    try:
        take_back(manager, id)
        raise AssertionError("a round that's been run in was taken back")
    except urllib.error.HTTPError as refusal:
        assert refusal.code == 400 and b"has run a checklist in round 60" in refusal.read()
    revealed = [version.get("revealed") for version in trainee("practice/sheet", id=id)["versions"]]
    assert revealed == [loads[run % 60] for run in range(199)] + [None]
    [result] = manager("results/of_exercise", id=id)
    assert result["standing"] == {"status": "passed", "versions": 200, "examples": 60, "shortest": 60}
    assert len(set(result["examples"])) == 60
    assert result["gaps"] == {"all": 2048, "wrongly_accepted": 0}
    assert [saved["round"] for saved in manager("exercises/setup", id=id)["loads"]] == list(range(1, 61))
    copy = manager("exercises/setup", id=manager("exercises/duplicate", id=id))
    assert len(copy["loads"]) == 60 and copy["yard_rules"] == yard_rules
finally:
    stop(server)
