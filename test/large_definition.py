#!/usr/bin/env python3
"""Sends the largest definition to a large register, all of whose reports depend on it."""
from harness import CHAIN_END, DEEP_REPORT, REGISTER, REPORTS, WIDTH
from harness import define, expect, run_sql, serving, source

# The table is a fifth of the mesh's second layer. Each column of the first has a label of its own.
LISTED = range(WIDTH + 1, WIDTH + 1_001)
CHANGES = f"""
update warehouse_column set table_name = 'big' where id between {LISTED[0]} and {LISTED[-1]};
update warehouse_column set labels = array['label-' || id] where id <= {WIDTH}
"""


def big(kind):
    def sources(column):
        ids = [(column * 20 + k) % WIDTH + 1 for k in range(20)]
        return [source(f"warehouse.table_{n // 50}", f"column_{n}", kind) for n in ids]

    columns = [{"name": f"column_{n}", "sources": sources(n)} for n in LISTED]
    return {"table_name": "big", "columns": columns}


with serving() as (eve, ann, sam):
    run_sql(REGISTER)
    run_sql(CHANGES)
    new = expect(201, eve, "POST", "/columns", {"table_name": "raw", "name": "new"})["id"]
    removal = expect(201, eve, "POST", "/removals", {"column_id": new})["id"]

    # The mesh's links go, so each listed column keeps labels, and every report gains a dependency.
    filtered = big("filters")
    for column in filtered["columns"]:
        column["sources"][0] = source("raw", "new", "joins")
    reply = define(eve, filtered, "20000/3000/0")
    assert len(reply["kept_labels"]) == 1_000
    assert reply["totals"] == {"affected": REPORTS, "newly_exposed": 0}
    assert expect(200, eve, "GET", f"/removals/{removal}")["owners"][0]["reports"] == REPORTS

    # Only the reports with even ids copy values.
    reply = expect(200, eve, "PUT", "/lineage", big("copied"))
    assert reply["links"] == {"added": 20_000, "removed": 20_000, "unchanged": 0}
    assert reply["totals"] == {"affected": REPORTS, "newly_exposed": REPORTS // 2}
    assert [item["report"]["id"] for item in reply["reports"]] == list(range(2, 202, 2))
    define(eve, big("copied"), "0/0/20000")

    # The table also gets the end of the chain. That's unused once its one report is archived, while
    # the search from the table's other columns covers the mesh.
    dropped = range(CHAIN_END - 999, CHAIN_END + 1)
    run_sql(f"""
        update warehouse_column set table_name = 'big' where id between {dropped[0]} and {CHAIN_END}
        """)
    expect(200, ann, "PUT", f"/reports/{DEEP_REPORT}/status", {"status": "archived"})
    narrow = {"table_name": "big", "columns": [{"name": "new"}], "retire_unlisted": True}
    reply = define(eve, narrow, "0/0/0")
    assert reply["retired"] == [f"column_{n}" for n in dropped]
    assert reply["not_listed"] == [f"column_{n}" for n in LISTED]
