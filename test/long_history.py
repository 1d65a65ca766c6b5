#!/usr/bin/env python3
"""Runs the built server for 2,000 schools with five years of records, which are loaded by SQL.

Rounds and runs have to answer the same, and about as fast, once every closed day has 0 meals.
"""
import os
import subprocess
import time

from service import call, day, every_item, running_server


def sql(*statements):
    commands = [word for statement in statements for word in ["-c", statement]]
    subprocess.run(["psql", "-qX", "-v", "ON_ERROR_STOP=1", *commands, os.environ["DATABASE_URL"]], check=True)


# The database's rules would add up a school's history again for each row.
def load(statements):
    tables = ["school", "school_day", "receipt", "delivery"]
    sql(
        *[f"alter table {table} disable trigger user" for table in tables],
        statements,
        *[f"alter table {table} enable trigger user" for table in tables],
        f"vacuum analyze calendar_mark, {', '.join(tables)}",
    )


# The schools are all nearby, and in pairs, so that each gap is bridged by one giver.
def load_lunches():
    load(f"""
        create table past as
            select day::date, extract(isodow from day) > 5 as is_weekend,
                extract(month from day) in (4, 5)
                    or extract(month from day) in (9, 12) and extract(day from day) <= 10 as is_vacation
            from generate_series(timestamp '{day(-1826)}', '{day(-1)}', '1 day') as day;
        insert into portion values ('{day(-1826)}', 50, 100, 150);
        insert into calendar_mark select null, day, false from past where is_vacation;
        insert into school (name, latitude, longitude, pre_primary, lower_primary, upper_primary, joined_on, stock_grams)
            select 'School', 10 + n / 2 * 0.00005, 76.3, 0, 100, 0, '{day(-1826)}',
                case n % 2 when 0 then 40000 else 300000 end
            from generate_series(0, 1999) as n;
        insert into school_day (school_id, day, pre_primary, lower_primary, upper_primary, allowance_grams, used_grams)
            select id, day, 0, 100, 0, 10000, 10000 from past, school where not (is_weekend or is_vacation);
        insert into receipt (school_id, day, sacks, grams)
            select id, joined_on, 200, stock_grams + 10000 * (select count(*) from past where not (is_weekend or is_vacation))
            from school;
        insert into delivery (school_id, due_on, planned_grams) select id, '{day(7)}', 200000 from school
    """)
    call("PUT", "/calendar", {"from": day(0), "through": day(365), "mark": "open"})


# As the routes leave them, which is set aside unless they come after the last entry of use.
def load_closed_days():
    load("""
        insert into school_day (school_id, day, pre_primary, lower_primary, upper_primary, may_have_lunch)
            select id, day, 0, 0, 0, day > (select max(day) from past where not (is_weekend or is_vacation))
            from past, school where is_weekend or is_vacation
    """)


# Returns how long each request took, and leaves no proposal open and no run waiting.
def exercise():
    seconds = {}

    def timed(name, *request):
        start = time.monotonic()
        reply = call(*request)
        seconds[name] = round(time.monotonic() - start, 2)
        return reply

    outcome = timed("round", "POST", "/proposals")
    assert outcome == {"proposed": 1000, "withdrawn": 0, "unbridged": [], "without_delivery": []}, outcome
    assert {(each["grams"], each["state"]) for each in every_item("/transfers")} == {(40_000, "proposed")}

    run = timed("make", "POST", "/runs", {"due_on": day(4), "covers_through": day(19), "reserve_lunches": 0})
    path = f"/runs/{run['id']}"
    assert run["grams_to_send"] == 200_000_000
    assert timed("read", "GET", path) == run == timed("resize", "POST", f"{path}/resize")

    call("POST", f"{path}/cancel")
    sql("delete from transfer")
    print(seconds)
    return seconds


def compare():
    load_lunches()
    without = exercise()
    load_closed_days()
    assert sum(exercise().values()) < 3 * sum(without.values())


with running_server():
    compare()
