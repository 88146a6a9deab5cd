#!/usr/bin/env python3
"""Follows links by every route, on a register that has outgrown whatever Postgres knows of it."""
from harness import NO_AUTOVACUUM, TABLES, expect, promptly, run_sql, serving, source

ANALYZE = f"analyze {', '.join(TABLES)};"


def add_tables(first, last):
    """Table N has 30 columns, made from those of table N / 2, and 15 reports that copy two each."""
    columns = f"generate_series({first * 30}, {last * 30 + 29}) n"
    return f"""
    insert into warehouse_column (id, table_name, name)
      select n + 1, 't' || n / 30, 'c' || n % 30 from {columns};
    insert into report (id, name, owner_id, status)
      select n / 2 + 1, 'Report ' || n, 3, 'live' from {columns} where n % 2 = 0;
    insert into link (from_column, to_column, to_report, kind, note, registered_by)
      select *, '', 2 from (
        select n / 60 * 30 + n % 30 + 1, n + 1, null::int, 'copied' from {columns} where n >= 30
        union all select n / 60 * 30 + 1, n + 1, null, 'joins' from {columns} where n >= 30
        union all select 1, n + 1, null, 'filters' from {columns} where n >= 30
        union all select n + 1, null, n / 2 + 1, 'copied' from {columns}) links;
    """


# Each of these adds the first two tables, and leaves Postgres with some idea of the register.
SMALL = add_tables(0, 1)
UNDONE = f"""
begin; {add_tables(0, 50)}
insert into removal (id, column_id, reason, status, proposed_by)
  select id, id, '', 'open', 2 from warehouse_column;
insert into sign_off (removal_id, report_id, owner_id) select id, id, 3 from report;
rollback;
"""
HISTORIES = {
    "never analyzed": SMALL,
    "analyzed when empty": ANALYZE + SMALL,
    "analyzed when small": SMALL + ANALYZE,
    "analyzed after nothing but a dry run": UNDONE + ANALYZE + SMALL,
    "analyzed in a dry run": f"{SMALL} begin; {add_tables(2, 3)} {ANALYZE} rollback;",
}


def use_each_route(eve, ann, tables):
    """Column 1 leads to nearly all of the register, and `last` is at its far end."""
    last, reports = tables * 30, tables * 15
    totals = promptly(200, eve, "GET", "/columns/1/impact")["totals"]
    assert totals["breaks"] + totals["changes_silently"] == reports - 14
    assert promptly(200, eve, "GET", "/exposures")["items"]

    removal = promptly(201, eve, "POST", "/removals", {"column_id": 1})["id"]
    promptly(204, ann, "PUT", f"/removals/{removal}/sign-off")
    assert promptly(200, eve, "GET", f"/removals/{removal}")["owners"][0]["reports"] == reports - 14
    promptly(200, eve, "GET", f"/removals/{removal}/reports")
    promptly(409, eve, "POST", f"/removals/{removal}/complete")

    # This closes a cycle, so walks in both directions have far to go.
    back = {"from_column": last, "to_column": 1, "kind": "copied"}
    link = promptly(201, eve, "POST", "/links", back)["id"]
    promptly(200, eve, "GET", f"/reports/{reports}/sensitivity")
    for status in ["archived", "live"]:
        promptly(200, ann, "PUT", f"/reports/{reports}/status", {"status": status})
    promptly(204, eve, "DELETE", f"/links/{link}")
    promptly(200, eve, "POST", f"/removals/{removal}/withdraw")

    # The second proposal reads the first one's list.
    removal = promptly(201, eve, "POST", "/removals", {"column_id": 1})["id"]
    sources = [source(f"t{n}", "c5") for n in range(tables)]
    columns = [{"name": "c0", "sources": sources}, *({"name": f"new{n}"} for n in range(tables))]
    definition = {"table_name": "t0", "columns": columns, "retire_unlisted": True, "dry_run": True}
    assert expect(200, eve, "PUT", "/lineage", definition)["totals"]["affected"] == reports - 14
    promptly(200, eve, "POST", f"/removals/{removal}/withdraw")


for name, history in HISTORIES.items():
    print(name, flush=True)
    run_sql("drop owned by current_user")
    with serving() as (eve, ann, sam):
        run_sql(f"{NO_AUTOVACUUM} {history} alter sequence warehouse_column_id_seq restart 100000")
        for column in range(1, 31):
            promptly(200, sam, "PUT", f"/columns/{column}/labels", {"labels": ["pii"]})

        # A connection may keep a statement's plan once it has run that five times.
        for _ in range(7):
            use_each_route(eve, ann, 2)

        # This stands in for a load link by link, which would take minutes.
        run_sql(add_tables(2, 599))
        use_each_route(eve, ann, 600)
