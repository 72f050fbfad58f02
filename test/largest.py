#!/usr/bin/env python3
"""Runs the built program on scooters that are at every quota, with every handoff threatened.

SCOOTERS says how many. 50 fills a page of advice or harm, and 31 a search for moves.
With --slow it runs just the slowest search for moves, which is otherwise left out.
"""
import datetime
import http.client
import json
import os
import random
import subprocess
import sys
import time
import urllib.parse

RUNS, HANDOFFS, BAGS, REPORTS = 40, 60, 400, 20
RUN_MINUTES = 20
NEAREST, EARLIER = 20, 10
GRACES = 0, 15
SCOOTERS = int(os.environ.get("SCOOTERS", 2))
TOKEN = "the admin's token for tests"

connection = http.client.HTTPConnection("127.0.0.1", int(os.environ["PORT"]), timeout=300)
draw = random.Random(1)


def call(method, path, body=None, status=200):
    headers = {"authorization": f"Bearer {TOKEN}", "content-type": "application/json"}
    began = time.monotonic()
    connection.request(method, path, body and json.dumps(body), headers)
    reply = connection.getresponse()
    text = reply.read()
    assert reply.status == status, (method, path, reply.status, text[:300])
    if method == "GET":
        print(f"{path}: {len(text):,} bytes in {time.monotonic() - began:.2f} s")
    return json.loads(text) if text else None


def items(path):
    after = 0
    while after is not None:
        page = call("GET", f"{path}?after={after}")
        yield from page["items"]
        after = page["next"]


def add(path, body):
    return call("POST", path, body, 201)["id"]


def refusal(path, body):
    return call("POST", path, body, 409)["code"]


def at(minute):
    return (datetime.datetime(2027, 3, 1, 6) + datetime.timedelta(minutes=minute)).isoformat() + "+03:00"


def longest(name, filler):
    return (name + filler * 100)[:100]


def run_body(courier, start, end):
    return {"courier_id": courier, "starts_at": at(start), "ends_at": at(end)}


def add_late_van(plan, minutes):
    van = add("/accounts", {"name": "van", "role": "van"})
    run = add(f"/plans/{plan}/runs", run_body(van, 0, RUNS * RUN_MINUTES))
    call("POST", f"/runs/{run}/delays", {"minutes": minutes}, 204)
    return run


def handoff_body(van_run, run, start, references, spare, filler="🥛", ride=10):
    due = at(start + ride + spare)
    bags = [{"label": longest("bag", filler), "chilled_until": due}]
    orders = [{"reference": longest(each, filler), "planned_at": at(start + ride), "due_at": due, "bags": bags}
              for each in references]
    return {"van_run_id": van_run, "scooter_run_id": run, "place": longest("place", filler),
            "arrives_at": at(start), "orders": orders}


def add_full_scooter(plan, van_runs, spare):
    """Its runs are back to back, so that no delay is absorbed. Each order has `spare` minutes."""
    scooter = add("/accounts", {"name": "scooter", "role": "scooter"})
    starts = [i * RUN_MINUTES for i in range(RUNS + 1)]
    runs = [add(f"/plans/{plan}/runs", run_body(scooter, start, start + RUN_MINUTES)) for start in starts[:-1]]
    assert refusal(f"/plans/{plan}/runs", run_body(scooter, starts[-1], starts[-1] + 1)) == "too_many_runs"

    for run, start in zip(runs, starts):
        for i in range(REPORTS):
            call("POST", f"/runs/{run}/delays", {"minutes": 0, "from": at(start + i)}, 204)
    one_more = {"minutes": 0, "from": at(REPORTS)}
    assert refusal(f"/runs/{runs[0]}/delays", one_more) == "too_many_reports"

    path = f"/plans/{plan}/handoffs"
    too_many = [f"extra {n}" for n in range(BAGS + 1)]
    assert refusal(path, handoff_body(van_runs[0], runs[0], 0, too_many, spare)) == "scooter_full"
    for i, van_run in enumerate(van_runs):
        position = RUNS - 1 - i % RUNS
        references = [f"{scooter}-{n}" for n in range(i, BAGS, HANDOFFS)]
        add(path, handoff_body(van_run, runs[position], starts[position], references, spare))
    assert refusal(path, handoff_body(van_runs[0], runs[0], 0, ["extra"], spare)) == "scooter_full"
    return scooter


def set_grace(plan, minutes):
    call("PUT", f"/plans/{plan}/grace", {"minutes": minutes}, 204)
    print(f"plan {plan} has a grace of {minutes}")


def check_forecast(forecast, longest_delay, grace):
    runs = forecast["runs"]
    assert all(a["end"]["expected"] <= b["start"]["expected"] for a, b in zip(runs, runs[1:]))
    assert all(run["end"]["delay_minutes"] <= longest_delay for run in runs)
    assert sum(len(pickup["orders"]) for pickup in forecast["pickups"]) == BAGS
    for pickup in forecast["pickups"]:
        assert pickup["taken"] is None or pickup["taken"]["at"] >= pickup["arrival"]["expected"]
    for advice in forecast["advice"]:
        wait, leave = ({bag["order"] for bag in advice[side]["overdue_bags"]} for side in ("wait", "leave"))
        assert advice["choice"] == "leave" or wait <= leave
        ready, arrival = (datetime.datetime.fromisoformat(advice[name]) for name in ("ready_at", "bags_arrive_at"))
        if arrival - ready <= datetime.timedelta(minutes=grace):
            assert advice["choice"] == "wait" or not wait <= leave
        else:
            assert advice["reason"] != "within_grace"


def check_plan(day, spare):
    plan = add("/plans", {"name": day})
    van_runs = [add_late_van(plan, draw.randint(30, 120)) for _ in range(HANDOFFS)]
    scooters = [add_full_scooter(plan, van_runs, spare) for _ in range(SCOOTERS)]
    for grace in GRACES:
        check_couriers(plan, scooters, grace, longest_delay=120)


def check_couriers(plan, scooters, grace, longest_delay):
    set_grace(plan, grace)
    forecast = call("GET", f"/plans/{plan}/couriers/{scooters[0]}/forecast")
    check_forecast(forecast, longest_delay, grace)

    advised = [advice["courier_id"] for advice in items(f"/plans/{plan}/advice")]
    assert sorted(set(advised)) == scooters
    assert advised.count(scooters[0]) == len(forecast["advice"])

    # The plan's scooters are all alike.
    harm = list(items(f"/plans/{plan}/harm"))
    lists = {name: forecast[name] for name in ("late_orders", "overdue_bags")}
    assert [each["courier_id"] for each in harm] == (scooters if any(lists.values()) else [])
    assert not harm or harm[0] == {"courier_id": scooters[0], **lists}


def check_most_kept_reports():
    """Each run sets off with all but one of its reports still to come."""
    plan = add("/plans", {"name": "the most kept reports"})
    scooter = add("/accounts", {"name": "scooter", "role": "scooter"})
    starts = [2 * i * RUN_MINUTES for i in range(RUNS)]
    runs = [add(f"/plans/{plan}/runs", run_body(scooter, start, start + RUN_MINUTES)) for start in starts]
    for run, start in zip(runs, starts):
        for i in range(1, REPORTS + 1):
            call("POST", f"/runs/{run}/delays", {"minutes": i, "from": at(start + i)}, 204)
        assert refusal(f"/runs/{run}/delays", {"minutes": 0, "gone": True}) == "too_many_reports"
        call("POST", f"/runs/{run}/delays", {"minutes": 1, "gone": True}, 204)

    shown = call("GET", f"/plans/{plan}/couriers/{scooter}/forecast")["runs"]
    assert [(run["start"]["delay_minutes"], run["end"]["delay_minutes"]) for run in shown] == [(1, REPORTS)] * RUNS


def check_largest_forecast(filler):
    """Every handoff but one has two pieces of advice, and each choice lists all of their bags."""
    plan = add("/plans", {"name": "the largest forecast"})
    runs, handoffs = f"/plans/{plan}/runs", f"/plans/{plan}/handoffs"
    van, scooter = (add("/accounts", {"name": role, "role": role}) for role in ("van", "scooter"))
    van_run = add(runs, run_body(van, 0, 100))
    first, _ = (add(runs, run_body(scooter, start, start + RUN_MINUTES)) for start in (1, 200))
    call("POST", f"/runs/{van_run}/delays", {"minutes": 300, "from": at(1)}, 204)

    # This bag is on time, and would spoil if the first run waited.
    add(handoffs, handoff_body(van_run, first, 0, ["held"], spare=0))
    for i in range(1, HANDOFFS):
        references = [f"{n}" for n in range(i, BAGS, HANDOFFS - 1)]
        add(handoffs, handoff_body(van_run, first, 1, references, spare=-1, filler=filler))

    advice = call("GET", f"/plans/{plan}/couriers/{scooter}/forecast")["advice"]
    assert len(advice) == 2 * (HANDOFFS - 1)
    assert all(len(each[side]["overdue_bags"]) >= BAGS - 1 for each in advice for side in ("wait", "leave"))
    assert call("GET", f"/plans/{plan}/advice")["items"] == advice


def add_scooter_with_long_rides(plan, van_runs):
    """All of its bags are for a long first run, and would lengthen any of the short ones after it."""
    scooter = add("/accounts", {"name": "scooter", "role": "scooter"})
    starts = [0] + [16 + 2 * i for i in range(RUNS)]
    runs = [add(f"/plans/{plan}/runs", run_body(scooter, start, end)) for start, end in zip(starts, starts[1:])]
    for i, van_run in enumerate(van_runs):
        references = [f"{scooter}-{n}" for n in range(i, BAGS, HANDOFFS)]
        body = handoff_body(van_run, runs[0], 0, references, spare=600, ride=3 + 13 * i // (HANDOFFS - 1))
        add(f"/plans/{plan}/handoffs", body)
    return scooter


def check_most_ways_to_wait():
    """A van comes every five minutes, so each run has many ways to start, and as many to end."""
    plan = add("/plans", {"name": "the most ways to wait"})
    van_runs = [add_late_van(plan, 44 + 5 * i) for i in range(HANDOFFS)]
    scooters = [add_scooter_with_long_rides(plan, van_runs) for _ in range(SCOOTERS)]
    for grace in GRACES:
        check_couriers(plan, scooters, grace, longest_delay=360)


def check_largest_page_of_harm():
    """Each scooter has 800 lines of harm, so the seventh ends the first page."""
    plan = add("/plans", {"name": "the largest page of harm"})
    van_run = add_late_van(plan, 0)
    scooters = [add("/accounts", {"name": "scooter", "role": "scooter"}) for _ in range(8)]
    for scooter in scooters:
        run = add(f"/plans/{plan}/runs", run_body(scooter, 0, RUN_MINUTES))
        references = [f"{scooter}-{n}" for n in range(BAGS)]
        add(f"/plans/{plan}/handoffs", handoff_body(van_run, run, 0, references, spare=-1))

    assert call("GET", f"/plans/{plan}/harm")["next"] == scooters[6]
    listed = [(each["courier_id"], len(each["late_orders"]), len(each["overdue_bags"]))
              for each in items(f"/plans/{plan}/harm")]
    assert listed == [(scooter, BAGS, BAGS) for scooter in scooters]


def move(handoff, run):
    call("PUT", f"/handoffs/{handoff}/scooter-run", {"run_id": run}, 204)


def moves_of(handoff, start):
    return call("GET", f"/handoffs/{handoff}/moves?from={urllib.parse.quote(at(start))}")["items"]


def check_listed_move(plan, giver, handoff, item):
    move(handoff, item["run_id"])
    both = [call("GET", f"/plans/{plan}/couriers/{each}/forecast") for each in (giver, item["courier_id"])]
    assert item["after"] == {name: both[0][name] + both[1][name] for name in ("late_orders", "overdue_bags")}
    assert [sum(len(pickup["orders"]) for pickup in each["pickups"]) for each in both] == [BAGS - 1, BAGS]


def check_largest_list_of_moves():
    """Every scooter's bags are overdue, and each has room for just the one that a move would save."""
    plan = add("/plans", {"name": "the largest list of moves"})
    handoffs, van_run = f"/plans/{plan}/handoffs", add_late_van(plan, 0)

    # The giver comes first, and each kind of candidate has one too many. All of them start at minute 1.
    planned = [0] + [1] * (NEAREST + 1) + [0] * (EARLIER + 1)
    scooters = [add("/accounts", {"name": "scooter", "role": "scooter"}) for _ in planned]
    runs = [add(f"/plans/{plan}/runs", run_body(scooter, start, RUN_MINUTES))
            for scooter, start in zip(scooters, planned)]
    for run, start in zip(runs, planned):
        references = [f"{run}-{n}" for n in range(BAGS - 1)]
        add(handoffs, handoff_body(van_run, run, start, references, spare=-1, filler="\x01"))
        call("POST", f"/runs/{run}/delays", {"minutes": 1 - start, "gone": run == runs[0]}, 204)
    left = add(handoffs, handoff_body(van_run, runs[0], 0, ["left"], spare=1, filler="\x01"))
    call("PUT", f"/handoffs/{left}/left-behind", {"run_id": runs[0]}, 204)

    listed = moves_of(left, start=1)
    assert [item["run_id"] for item in listed] == runs[1:NEAREST + 1] + runs[-EARLIER - 1:-1]
    assert all(len(item["after"]["overdue_bags"]) == 2 * (BAGS - 1) for item in listed)
    check_listed_move(plan, scooters[0], left, listed[-1])


def add_scooter_with_moved_rides(plan, vans, long_run, first):
    """Rides of about six hours are moved onto its short runs. It has room for one more bag.

    Its first run is planned for minute `first`, which is 0 or 1, and is ready at minute 1.
    """
    scooter = add("/accounts", {"name": "scooter", "role": "scooter"})
    runs = [add(f"/plans/{plan}/runs", run_body(scooter, first + 14 * i, first + 14 * i + 13)) for i in range(RUNS)]
    for i, run in enumerate(runs):
        for minute in range(14):
            call("POST", f"/runs/{run}/delays", {"minutes": 1 - first, "from": at(first + 14 * i + minute)}, 204)
    for i, (van_run, position) in enumerate(vans):
        references = [f"{scooter}-{n}" for n in range(i, BAGS - 1, HANDOFFS - 1)]
        body = handoff_body(van_run, long_run, 14 * position, references, spare=5_000)
        if position > 0:
            body["place"] = longest("elsewhere", "🥛")
        for order in body["orders"]:
            order["planned_at"] = at(1_000 + 354 + 3 * i + draw.randrange(30))
        move(add(f"/plans/{plan}/handoffs", body), runs[position])
    return scooter, runs


def check_slowest_search_for_moves():
    """These are the slowest forecasts that we've found. Each scooter's first run is its one candidate."""
    plan = add("/plans", {"name": "the slowest search for moves"})
    positions = [17 * i // HANDOFFS for i in range(HANDOFFS - 1)]
    vans = [(add_late_van(plan, min(79 + 12 * i - 14 * position, 360 - 7 * i % 12)), position)
            for i, position in enumerate(positions)]
    spare_scooter = add("/accounts", {"name": "scooter", "role": "scooter"})
    long_run = add(f"/plans/{plan}/runs", run_body(spare_scooter, 1_000, 2_000))
    (giver, runs), *_ = [add_scooter_with_moved_rides(plan, vans, long_run, first=int(i <= NEAREST))
                         for i in range(SCOOTERS)]
    left = add(f"/plans/{plan}/handoffs", handoff_body(add_late_van(plan, 0), runs[0], 0, ["left"], spare=5_000))
    call("PUT", f"/handoffs/{left}/left-behind", {"run_id": runs[-1]}, 204)

    for grace in GRACES:
        set_grace(plan, grace)
        listed = moves_of(left, start=1)
        assert len(listed) == min(SCOOTERS - 1, NEAREST + EARLIER)
    check_listed_move(plan, giver, left, listed[0])
    assert len(list(items(f"/plans/{plan}/harm"))) == SCOOTERS


def check_full_scooters():
    check_plan("every order is late, for the largest replies", spare=-1)
    check_plan("few orders are late, for the most couriers on a page", spare=600)
    check_most_ways_to_wait()
    check_most_kept_reports()


def check_largest_replies():
    check_largest_page_of_harm()
    check_largest_list_of_moves()
    # An emoji takes the most memory, and a control character the most JSON.
    for filler in ["\x01", "\x01🥛", "🥛"]:
        check_largest_forecast(filler)


def wait_for(server):
    for _ in range(600):
        assert server.poll() is None, "the server stopped"
        try:
            return call("GET", "/plans")
        except ConnectionError:
            connection.close()
            time.sleep(0.1)
    raise TimeoutError("the server didn't start")


with subprocess.Popen([os.environ["PROGRAM"]], env={**os.environ, "ADMIN_TOKEN": TOKEN}) as server:
    try:
        wait_for(server)
        if sys.argv[1:] == ["--slow"]:
            check_slowest_search_for_moves()
        else:
            check_full_scooters()
            check_largest_replies()
    finally:
        server.terminate()
