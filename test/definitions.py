#!/usr/bin/env python3
"""Sends the built server definitions at the limits, and two of one table at once."""
from concurrent.futures import ThreadPoolExecutor

from harness import define, expect, run_sql, serving, source


def define_at_the_limits(eve, ann):
    """The largest definition, on a register that Postgres last analyzed when it was tiny."""
    keys = [{"name": f"key{n}"} for n in range(20)]
    value = {"name": "value", "sources": [source("src", "key0")]}
    define(eve, {"table_name": "src", "columns": [value, *keys]}, "1/0/0")
    run_sql("analyze warehouse_column, link")

    columns = [{"name": f"c{n}", "sources": [source("src", "value")]} for n in range(1_000)]
    joins = [source("src", key["name"], "joins") for key in keys[:19]]
    wide = {"table_name": "wide", "columns": columns, "row_sources": joins}
    for table_name in ["wide 1", "wide 2", "wide 3", "wide"]:
        define(eve, {**wide, "table_name": table_name}, "20000/0/0")
    define(eve, {**wide, "row_sources": joins * 1_500}, "0/0/20000")

    more = {"name": "c0", "sources": [source("src", "value"), source("src", "key19")]}
    refusal = expect(400, eve, "PUT", "/lineage", {**wide, "columns": [more, *columns[1:]]})
    assert refusal["field"] == "columns"

    [first] = expect(200, eve, "GET", "/columns?table_name=wide&name=c0")["items"]
    reports = [expect(201, ann, "POST", "/reports", {"name": f"R{n}"})["id"] for n in range(101)]
    for report in reports:
        copy = {"from_column": first["id"], "to_report": report, "kind": "copied"}
        expect(201, ann, "POST", "/links", copy)
    reply = define(eve, {**wide, "row_sources": joins[1:]}, "0/1000/19000")
    assert reply["totals"] == {"affected": 101, "newly_exposed": 0}
    assert [item["report"]["id"] for item in reply["reports"]] == reports[:100]


def retire_a_wide_table(eve):
    names = [f"c{n}" for n in reversed(range(1_000))]
    define(eve, {"table_name": "old", "columns": [{"name": name} for name in names]}, "0/0/0")
    narrow = {"table_name": "old", "columns": [{"name": "new"}], "retire_unlisted": True}
    reply = define(eve, narrow, "0/0/0")
    assert reply["retired"] == names and reply["not_listed"] == []


def race_definitions(eve, turn):
    """Sends two definitions of one new table at once. The links have to be all of one's."""
    def send(kind):
        columns = [{"name": name, "sources": [source("src", "value", kind)]} for name in "abc"]
        return expect(200, eve, "PUT", "/lineage", {"table_name": f"t{turn}", "columns": columns})

    with ThreadPoolExecutor(2) as pool:
        replies = list(pool.map(send, ["copied", "joins"]))
    assert sorted(reply["links"]["removed"] for reply in replies) == [0, 3]
    columns = expect(200, eve, "GET", f"/columns?table_name=t{turn}")["items"]
    links = [expect(200, eve, "GET", f"/links?to_column={c['id']}")["items"] for c in columns]
    assert [link["kind"] for [link] in links] in (["copied"] * 3, ["joins"] * 3)


with serving() as (eve, ann, sam):
    define_at_the_limits(eve, ann)
    retire_a_wide_table(eve)
    with ThreadPoolExecutor(4) as pool:
        list(pool.map(lambda turn: race_definitions(eve, turn), range(50)))
