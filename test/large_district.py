#!/usr/bin/env python3
"""Runs the built server for a district of 2,000 schools, half of which will run short.

They're all near each other, the deliveries are as far off as is allowed, and many cooks act at once.
"""
import collections
import datetime
import time
from concurrent.futures import ThreadPoolExecutor

from service import call, day, every_item, running_server

SCHOOLS = 2000
LOSS = 3_000_000  # most of what a giver can spare


def timed(method, path, body=None):
    start = time.monotonic()
    reply = call(method, path, body)
    print(f"{method} {path}: {time.monotonic() - start:.2f} s")
    return reply


def by_age(*counts):
    return dict(zip(["pre_primary", "lower_primary", "upper_primary"], counts))


def add_school(n):
    place = {"latitude": 10 + n % 45 / 1000, "longitude": 76.3 + n // 45 / 1000}
    details = {"name": f"School {n}", "place": place, "roll": by_age(20, 100 + n % 50, 80)}
    school = call("POST", "/schools", details)["id"]
    account = call("POST", "/accounts", {"name": "Cook", "role": "cook", "school_id": school})["id"]
    cook = call("POST", f"/accounts/{account}/token")["token"]
    delivery = {"due_on": day(365), "covers_through": day(365 + 366)}
    call("POST", f"/schools/{school}/deliveries", delivery)
    receipt = {"day": day(0), "sacks": 100, "grams": 10_000_003 if n % 2 else 5_000_007}
    call("POST", f"/schools/{school}/receipts", {**receipt, "delivery_id": None}, cook)
    return school, cook


def check_open_proposals():
    spare = {each["school_id"]: each["spare_grams"] for each in every_item("/outlook")}
    transfers = [each for each in every_item("/transfers") if each["state"] in ("proposed", "on_hold")]
    asked = collections.Counter()
    for transfer in transfers:
        asked[transfer["giver"]["id"]] += transfer["grams"]
    assert all(grams <= spare[school] for school, grams in asked.items())
    return transfers


# For one round, every school that's short lacks just a gram, and the least weight is the largest.
def raise_every_share(pool, cooks):
    def nearly_fill(outlook):
        school = outlook["school_id"]
        receipt = {"day": day(0), "sacks": 1, "grams": outlook["gap_grams"] - 1, "delivery_id": None}
        return school, call("POST", f"/schools/{school}/receipts", receipt, cooks[school])["id"]

    def take_back(school):
        call("DELETE", f"/schools/{school}/receipts/{receipts[school]}", token=cooks[school])

    receipts = dict(pool.map(nearly_fill, [each for each in every_item("/outlook") if each["gap_grams"]]))
    assert timed("POST", "/proposals?within_km=200&least_kg=100")["unbridged"] == []
    offers = [(each["receiver"]["id"], each["grams"]) for each in check_open_proposals()]
    assert sorted(offers) == [(school, 100_000) for school in sorted(receipts)]

    list(pool.map(take_back, receipts))
    assert timed("POST", "/proposals")["unbridged"] == []


def exercise(pool):
    call("PUT", f"/portions/{day(0)}", by_age(50, 100, 150))
    cooks = dict(pool.map(add_school, range(SCHOOLS)))
    totals = call("GET", "/totals")

    outcome = timed("POST", "/proposals")
    assert outcome["proposed"] >= SCHOOLS // 2 and outcome["unbridged"] == [], outcome
    assert timed("POST", "/proposals")["proposed"] == 0
    raise_every_share(pool, cooks)
    timed("GET", "/outlook")
    timed("GET", "/transfers")

    transfers = check_open_proposals()

    def hand_over(transfer):
        for party, step in [("giver", "send"), ("receiver", "receive")]:
            school = transfer[party]["id"]
            call("POST", f"/schools/{school}/transfers/{transfer['id']}/{step}", token=cooks[school])

    list(pool.map(hand_over, transfers[:300]))
    assert call("GET", "/totals") == totals

    # Every giver declines one proposal, and every school loses rice, before another round.
    def lose_rice(school):
        call("PUT", f"/schools/{school}/days/{day(0)}/loss", {"grams": LOSS}, cooks[school])

    declined = {transfer["giver"]["id"]: transfer["id"] for transfer in transfers[300:]}
    list(pool.map(lambda each: call("POST", f"/transfers/{each}/decline"), declined.values()))
    list(pool.map(lose_rice, cooks))
    assert call("GET", "/totals")["total_grams"] == totals["total_grams"] - SCHOOLS * LOSS
    assert len(every_item("/review")) == SCHOOLS

    assert timed("POST", "/proposals")["withdrawn"] > 0
    again = timed("POST", "/proposals")
    assert again["proposed"] == again["withdrawn"] == 0, again

    plan_a_run(pool, cooks)


def planned(run):
    return {line["school_id"]: line["planned_grams"] for line in run["schools"]}


# What a run of 1 kg sacks should plan, through the last day allowed and with the largest reserve.
def lacking():
    lunches = 20 + sum(datetime.date.fromisoformat(day(n)).weekday() < 5 for n in range(367))
    lacks = {}
    for each in every_item("/outlook"):
        lunch = each["next_lunch"]["grams"]
        has = each["stock_grams"] - lunch * len(each["unrecorded_days"]) + each["owed_grams"]
        lacks[each["school_id"]] = (max(lunches * lunch - has, 0) + 999) // 1000 * 1000
    return lacks


def plan_a_run(pool, cooks):
    order = sorted(cooks, reverse=True)
    terms = {"covers_through": day(366), "reserve_lunches": 20, "sack_grams": 1000}
    run = timed("POST", "/runs", {"due_on": day(1), "school_ids": order, **terms})
    path = f"/runs/{run['id']}"
    assert list(planned(run)) == order and timed("GET", path) == run
    assert planned(run) == lacking()
    assert run["grams_to_send"] == sum(line["grams_to_send"] for line in run["schools"]) > 0

    # Every school loses one more sack, while the district resizes the run.
    def lose_more(school):
        call("PUT", f"/schools/{school}/days/{day(0)}/loss", {"grams": LOSS + 1000}, cooks[school])

    losses = pool.map(lose_more, cooks)
    timed("POST", f"{path}/resize")
    list(losses)
    resized = timed("POST", f"{path}/resize")
    assert planned(resized) == lacking() != planned(run)

    moved = timed("PATCH", path, {"due_on": day(2)})
    assert {line["due_on"] for line in moved["schools"]} == {day(2)}
    assert timed("POST", "/runs", {"due_on": day(2), **terms})["grams_to_send"] == 0
    assert timed("POST", f"{path}/cancel")["schools"] == []


with running_server(), ThreadPoolExecutor(4) as pool:
    exercise(pool)
