#!/usr/bin/env python3
"""Fills the built server with a large club, and checks every suggestion that one member gets.

Each model has a hidden offset that all its wearers agree on, so any chain has one right answer.
"""
import http.client
import json
import os
import random
import re
import subprocess
import time

MODELS, MEMBERS, PAIRS_EACH = 300, 150, 12
PASSWORD = "a-password"


class Client:
    def __init__(self):
        self.cookie = ""

    def call(self, route, **arguments):
        connection = http.client.HTTPConnection("127.0.0.1", int(os.environ["PORT"]), timeout=60)
        headers = {"content-type": "application/json", "cookie": self.cookie}
        connection.request("POST", f"/_calls/{route}", json.dumps(arguments), headers)
        reply = connection.getresponse()
        body = reply.read()
        connection.close()
        assert reply.status == 200, (route, reply.status, body)
        if cookies := reply.headers.get_all("set-cookie"):
            self.cookie = "; ".join(cookie.split(";")[0] for cookie in cookies)
        return json.loads(body)


def wait_for_log(pattern):
    deadline = time.monotonic() + 60
    while time.monotonic() < deadline:
        with open("server.log") as log:
            if found := re.search(pattern, log.read()):
                return found
        time.sleep(0.01)
    raise TimeoutError(pattern)


def join(name):
    member, email = Client(), f"{name}@example.com"
    member.call("account/join", name=name, email=email, password=PASSWORD, code=None)
    code = wait_for_log(rf'(?s)to "{email}".*?mail: +(\w+-\w+-\w+)\n')[1]
    member.call("account/join", name=name, email=email, password=PASSWORD, code=code)
    return member


def report(member, foot, model_ids, offsets):
    for model_id in model_ids:
        member.call("fits/report", model_id=model_id, size=foot + offsets[model_id])


def check_suggestions(member, foot, offsets, expected_ids):
    began = time.monotonic()
    network = member.call("network/overview")
    print(f"{len(network['comparisons'])} links in {time.monotonic() - began:.2f} s")
    suggested = {
        shoe["model"]["id"]: shoe["advice"]["suggested"]["size"]
        for shoe in network["shoes"]
        if "suggested" in shoe["advice"]
    }
    assert suggested == {model_id: foot + offsets[model_id] for model_id in expected_ids}


def try_club():
    admin, offsets, worn = Client(), {}, set()
    admin.call("account/sign_in", email="admin@example.com", password=PASSWORD)
    for number in range(MODELS):
        details = {"brand": "Brand", "name": f"Model {number}", "category": "road"}
        offsets[admin.call("models/add", details=details)] = random.randint(-2, 2)

    for number in range(MEMBERS):
        pairs = random.sample(list(offsets), PAIRS_EACH)
        report(join(f"runner{number}"), random.randint(10, 26), pairs, offsets)
        worn.update(pairs)

    newcomer, own_id = join("newcomer"), min(worn)
    report(newcomer, 18, [own_id], offsets)
    check_suggestions(newcomer, 18, offsets, worn - {own_id})

    # One member who reports on every model makes as many links as there can be.
    report(join("collector"), 20, offsets, offsets)
    check_suggestions(newcomer, 18, offsets, set(offsets) - {own_id})


random.seed(1)
settings = {"SMTP": "log", "ADMIN_EMAIL": "admin@example.com", "ADMIN_PASSWORD": PASSWORD}
with open("server.log", "w") as output:
    server = subprocess.Popen(
        [os.environ["PROGRAM"]], env=os.environ | settings, stdout=output, stderr=output
    )
try:
    wait_for_log(r"ready \d+")
    try_club()
finally:
    server.terminate()
    server.wait()
