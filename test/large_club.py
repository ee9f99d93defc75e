#!/usr/bin/env python3
"""Fills the built server with a large club, and checks every link and suggestion that it sends.

The runners disagree, so a wrong median, a longer chain or a weaker one would give another size.
The answers are worked out again here, from SPEC.md and NOTES.md.
"""
import http.client
import json
import math
import os
import random
import re
import statistics
import subprocess
import time
import timeit
from collections import Counter, defaultdict
from contextlib import suppress
from itertools import permutations

MODELS, MEMBERS, PAIRS_EACH = 300, 150, 12
FAVORITES, FAVORITES_EACH = 20, 4  # So that many links have several runners.
MODELS_YEARS_LATER = 1000
PASSWORD = "a-password"
SCALES = ["uk", "us_men", "us_women"]
above_uk = {}  # How far each of those is above UK, by the model's id.


class Refused(Exception):
    pass


class Client:
    def __init__(self):
        self.cookie = ""
        self.shelf = {}  # Their UK sizes, by the model's id.
        self.entered = {}  # The same fits, as they reported them.
        self.best_fit = None

    def call(self, route, **arguments):
        connection = http.client.HTTPConnection("127.0.0.1", int(os.environ["PORT"]), timeout=60)
        headers = {"content-type": "application/json", "cookie": self.cookie}
        connection.request("POST", f"/_calls/{route}", json.dumps(arguments), headers)
        reply = connection.getresponse()
        body = reply.read()
        connection.close()
        if reply.status == 400:
            raise Refused(route, body)
        assert reply.status == 200, (route, reply.status, body)
        if cookies := reply.headers.get_all("set-cookie"):
            self.cookie = "; ".join(cookie.split(";")[0] for cookie in cookies)
        return json.loads(body)


def wait_for_log(pattern):
    deadline = time.monotonic() + 60
    while time.monotonic() < deadline:
        with open("server.log") as log:
            if found := re.search(pattern, log.read()):
                return found
        time.sleep(0.01)
    raise TimeoutError(pattern)


def invited(admin, name):
    member, email = Client(), f"{name}@example.com"
    admin.call("people/invite", name=name, email=email, role="member")
    code = wait_for_log(rf'(?s)to "{email}".*?/reset#(\w+)"')[1]
    member.call("reset/set_password", code=code, password=PASSWORD)
    member.call("account/sign_in", email=email, password=PASSWORD)
    member.call("fits/choose_scale", scale=random.choice(SCALES))
    return member


def report(member, model_id, uk_size):
    """Enters a fit in any one of the scales that have its size."""
    scale, number = random.choice(list(in_each_scale(uk_size, model_id).items()))
    printed = {"number": number, "scale": scale}
    member.call("fits/report", model_id=model_id, size=printed)
    member.shelf[model_id], member.entered[model_id] = uk_size, printed


def mark(member, model_id):
    member.call("fits/mark_best_fit", model_id=model_id)
    member.best_fit = model_id


def runner(admin, name, foot, model_ids, offsets):
    """Invites someone, who reports sizes that are up to a size and a half from the usual."""
    member = invited(admin, name)
    for model_id in model_ids:
        report(member, model_id, foot + offsets[model_id] + random.randint(-3, 3))
    return member


def reports_by_pair(club):
    reports = defaultdict(list)
    for member in club:
        for first, second in permutations(member.shelf, 2):
            reports[first, second].append(member.shelf[second] - member.shelf[first])
    return dict(reports)


def median(differences):
    return math.trunc(statistics.median(differences))


def on_scale(size):
    return size if 2 <= size <= 36 else None


def in_each_scale(uk_size, model_id):
    sizes = zip(SCALES, (uk_size + offset for offset in above_uk[model_id]))
    return {scale: size for scale, size in sizes if on_scale(size)}


def best_chains(shelf, reports):
    """Gives each connected model the fewest links to it, and the best weakest link of so few."""
    best = {model_id: (0, math.inf) for model_id in shelf}
    while True:
        next_ring = {}
        for (near, far), differences in reports.items():
            if near in best and far not in best:
                chain = (best[near][0] + 1, min(best[near][1], len(differences)))
                next_ring[far] = max(chain, next_ring.get(far, chain))
        if not next_ring:
            return best
        best |= next_ring


def follow(why, member, reports):
    """Checks each step of a suggestion, and returns its last model, length and weakest link."""
    here = why["start"]["model"]["id"]
    size, support = member.shelf[here], math.inf
    assert why["start"]["size"] == member.entered[here], why
    for step in why["steps"]:
        differences = reports[here, step["model"]["id"]]
        here, size = step["model"]["id"], size + median(differences)
        support = min(support, len(differences))
        votes = [(vote["difference"], vote["runners"]) for vote in step["votes"]]
        assert votes == sorted(Counter(differences).items()), step
        assert step["difference"] == median(differences), step
        assert step.get("uk_size") == on_scale(size), step
    assert why["size"] == in_each_scale(size, here), why
    return here, len(why["steps"]), support


def check_overview(member, club, model_count=MODELS):
    """Returns the kinds of advice that the member was given."""
    began = time.monotonic()
    network = member.call("network/overview")
    print(f"{len(network['comparisons'])} links in {time.monotonic() - began:.2f} s")

    reports, sent = reports_by_pair(club), network["comparisons"]
    assert [(it["from"], it["to"], it["difference"], it["runners"]) for it in sent] == sorted(
        (first, second, median(differences), len(differences))
        for (first, second), differences in reports.items()
        if first < second
    )

    best, kinds = best_chains(member.shelf, reports), set()
    from_best_fit = best_chains([member.best_fit], reports) if member.best_fit else {}
    assert network.get("best_fit") == member.best_fit
    assert len(network["shoes"]) == model_count
    for shoe in network["shoes"]:
        model_id, advice = shoe["model"]["id"], shoe["advice"]
        assert shoe["runners"] == sum(model_id in other.shelf for other in club), shoe
        if model_id in member.shelf:
            assert advice == {"owned": member.entered[model_id]}, shoe
        elif model_id in best:
            why, chain = advice["suggested"], best[model_id]
            if model_id in from_best_fit and from_best_fit[model_id][0] == chain[0]:
                assert why["start"]["model"]["id"] == member.best_fit, shoe
                kinds.add("best fit" if from_best_fit[model_id] == chain else "weaker best fit")
                chain = from_best_fit[model_id]
            elif member.best_fit:
                kinds.add("nearer than the best fit")
            assert follow(why, member, reports) == (model_id, *chain), shoe
            kinds.add(f"{len(why['steps'])} links" if "uk" in why["size"] else "off the scale")
        else:
            assert advice == "unconnected", shoe
            kinds.add("worn but unconnected" if shoe["runners"] else "unworn")
    return kinds


def list_model(admin, number):
    details = {"brand": "Brand", "name": f"Model {number}", "category": "road"}
    men, women = 2, 4
    if number % 3:
        men, women = random.randint(0, 6), random.randint(0, 6)
        details["label"] = {"men": men, "women": women}
    model_id = admin.call("models/add", details=details)
    above_uk[model_id] = [0, men, women]
    return model_id


def signed_in_admin():
    admin = Client()
    admin.call("account/sign_in", email="admin@example.com", password=PASSWORD)
    return admin


def try_club():
    admin = signed_in_admin()
    offsets = {list_model(admin, number): random.randint(-2, 2) for number in range(MODELS)}

    ids = random.sample(list(offsets), MODELS)
    favorites, others, spikes = ids[:FAVORITES], ids[FAVORITES:-2], ids[-2:]
    club = [runner(admin, "sprinter", 18, spikes, offsets)]
    for number in range(MEMBERS):
        pairs = random.sample(favorites, FAVORITES_EACH)
        pairs += random.sample(others, PAIRS_EACH - FAVORITES_EACH)
        club.append(runner(admin, f"runner{number}", random.randint(10, 26), pairs, offsets))

    newcomer = runner(admin, "newcomer", 18, others[:1], offsets)
    child = runner(admin, "child", 7, others[:3], offsets)
    club += [newcomer, child]
    kinds = set().union(*(check_overview(member, club) for member in club[:3] + [newcomer, child]))
    assert kinds >= {"1 links", "2 links", "off the scale", "worn but unconnected"}, kinds

    for member in club[1:4] + [child]:
        mark(member, random.choice(list(member.shelf)))
    kinds = set().union(*(check_overview(member, club) for member in club[1:5] + [child]))
    assert kinds >= {"best fit", "weaker best fit", "nearer than the best fit"}, kinds

    # One member who reports on every model makes as many links as there can be.
    club.append(runner(admin, "collector", 20, ids, offsets))
    for member in [newcomer, child]:
        check_overview(member, club)

    # However long the list grows, a member who reports all that they can leaves the map working.
    ids += [list_model(admin, number) for number in range(MODELS, MODELS_YEARS_LATER)]
    hoarder = invited(admin, "hoarder")
    with suppress(Refused):
        for model_id in reversed(ids):
            report(hoarder, model_id, random.randint(2, 36))
    assert len(hoarder.shelf) == 300
    mark(hoarder, min(hoarder.shelf))
    for member in [newcomer, child, hoarder]:
        check_overview(member, club + [hoarder], MODELS_YEARS_LATER)


def try_busy_club():
    """Find my size has to be quick with 500 models, and 300 members of 15 pairs each."""
    admin = signed_in_admin()
    offsets = {list_model(admin, number): random.randint(-2, 2) for number in range(500)}
    club = [
        runner(admin, f"runner{number}", 18, random.sample(list(offsets), 15), offsets)
        for number in range(300)
    ]
    check_overview(club[0], club, len(offsets))
    seconds = min(timeit.repeat(lambda: club[0].call("network/overview"), number=1, repeat=5))
    assert seconds < 1, seconds


def on_new_server(trial):
    settings = {"SMTP": "log", "ADMIN_EMAIL": "admin@example.com", "ADMIN_PASSWORD": PASSWORD}
    settings["DATA"] = trial.__name__
    with open("server.log", "w") as output:
        server = subprocess.Popen(
            [os.environ["PROGRAM"]], env=os.environ | settings, stdout=output, stderr=output
        )
    try:
        wait_for_log(r"ready \d+")
        trial()
    finally:
        server.terminate()
        server.wait()


random.seed(1)
on_new_server(try_club)
on_new_server(try_busy_club)
