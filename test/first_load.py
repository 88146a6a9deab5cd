#!/usr/bin/env python3
"""Asks questions straight after a new database's first load, before Postgres has analyzed it."""
from harness import NO_AUTOVACUUM, expect, promptly, run_sql, serving, source


def table(n, width=30):
    if n == 0:
        return {"table_name": "t0", "columns": [{"name": f"c{k}"} for k in range(width)]}
    half = f"t{n // 2}"
    columns = [{"name": f"c{k}", "sources": [source(half, f"c{k % 30}")]} for k in range(width)]
    row_sources = [source(half, "c0", "joins"), source("t0", "c0", "filters")]
    return {"table_name": f"t{n}", "columns": columns, "row_sources": row_sources}


def ask_about_column_1(eve, sam):
    expect(200, sam, "PUT", "/columns/1/labels", {"labels": ["pii"]})
    promptly(200, eve, "GET", "/columns/1/impact")
    promptly(200, eve, "GET", "/exposures")
    removal = promptly(201, eve, "POST", "/removals", {"column_id": 1})["id"]
    expect(200, eve, "POST", f"/removals/{removal}/withdraw")


with serving() as (eve, ann, sam):
    run_sql(NO_AUTOVACUUM)
    for n in range(601):
        expect(200, eve, "PUT", "/lineage", table(n))
    ask_about_column_1(eve, sam)
    expect(200, eve, "PUT", "/lineage", {**table(601, 40), "dry_run": True})
    ask_about_column_1(eve, sam)
