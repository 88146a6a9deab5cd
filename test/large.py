#!/usr/bin/env python3
"""Runs the built server on a large register, and races its writers against each other."""
from concurrent.futures import ThreadPoolExecutor

from harness import CHAIN_END, CHAIN_START, DEEP_REPORT, DEPTH, MESH, REGISTER, REPORTS, ROOT
from harness import call, expect, run_sql, serving


def ask_questions(eve):
    wide = expect(200, eve, "GET", f"/columns/{ROOT}/impact")
    half = REPORTS // 2
    assert wide["totals"] == {"breaks": half, "changes_silently": half, "exposes": half}
    assert [item["report"]["id"] for item in wide["items"]] == list(range(1, 101))

    [deep] = expect(200, eve, "GET", f"/columns/{CHAIN_START}/impact")["items"]
    assert deep["exposes"] == ["pii"] and len(deep["path"]) == DEPTH + 1

    last = expect(200, eve, "GET", f"/exposures?after={REPORTS - 1}")
    assert [item["report"]["id"] for item in last["items"]] == [REPORTS, DEEP_REPORT]
    for path in ["/reports/2", f"/reports/{DEEP_REPORT}", f"/columns/{CHAIN_END}"]:
        assert expect(200, eve, "GET", path + "/sensitivity")["labels"] == ["pii"]


def propose_removals(eve, ann):
    wide = expect(201, eve, "POST", "/removals", {"column_id": ROOT})["id"]
    expect(204, ann, "PUT", f"/removals/{wide}/sign-off")
    [owner] = expect(200, eve, "GET", f"/removals/{wide}")["owners"]
    assert owner["reports"] == REPORTS and owner["has_signed"]
    assert expect(409, eve, "POST", f"/removals/{wide}/complete")["code"] == "column_in_use"

    deep = expect(201, eve, "POST", "/removals", {"column_id": CHAIN_START})["id"]
    expect(200, ann, "PUT", f"/reports/{DEEP_REPORT}/status", {"status": "archived"})
    expect(204, ann, "PUT", f"/removals/{deep}/sign-off")
    expect(200, eve, "POST", f"/removals/{deep}/complete")
    expect(409, ann, "PUT", f"/reports/{DEEP_REPORT}/status", {"status": "live"})

    # This link would make every report depend on the retired column, 100,000 links back.
    join = {"from_column": CHAIN_END, "to_column": ROOT, "kind": "joins"}
    assert expect(409, eve, "POST", "/links", join)["code"] == "column_retired"


def links_into(eve, column):
    return [link["id"] for link in expect(200, eve, "GET", f"/links?to_column={column}")["items"]]


def remove_links(eve, ann):
    """A column keeps a label that came from the far end of the chain, or through the mesh."""
    for column in [CHAIN_END, MESH]:
        for link in links_into(eve, column):
            expect(204, eve, "DELETE", f"/links/{link}")
        assert expect(200, eve, "GET", f"/columns/{column}")["labels"] == ["pii"]

    expect(200, ann, "PUT", f"/reports/{DEEP_REPORT}/status", {"status": "live"})
    assert expect(200, eve, "GET", f"/reports/{DEEP_REPORT}/sensitivity")["labels"] == ["pii"]


def propose_again(eve):
    """Cuts a column off from all of the mesh's reports. Its next proposal still lists them."""
    source = expect(201, eve, "POST", "/columns", {"table_name": "raw", "name": "source"})["id"]
    copy = {"from_column": source, "to_column": ROOT, "kind": "copied"}
    link = expect(201, eve, "POST", "/links", copy)["id"]
    first = expect(201, eve, "POST", "/removals", {"column_id": source})["id"]
    expect(204, eve, "DELETE", f"/links/{link}")
    expect(200, eve, "POST", f"/removals/{first}/withdraw")
    second = expect(201, eve, "POST", "/removals", {"column_id": source})["id"]
    [owner] = expect(200, eve, "GET", f"/removals/{second}")["owners"]
    assert owner["reports"] == REPORTS and not owner["has_signed"]
    assert expect(409, eve, "POST", f"/removals/{second}/complete")["code"] == "sign_off_missing"


def race_link_removals(eve, sam, turn):
    """Removes both of a label's ways to a column at once. The column has to keep it."""
    *sources, target = [
        expect(201, eve, "POST", "/columns", {"table_name": f"race {turn}", "name": name})["id"]
        for name in "axb"
    ]
    for source in sources:
        expect(200, sam, "PUT", f"/columns/{source}/labels", {"labels": ["pii"]})
        copy = {"from_column": source, "to_column": target, "kind": "copied"}
        expect(201, eve, "POST", "/links", copy)
    with ThreadPoolExecutor(2) as pool:
        paths = [f"/links/{link}" for link in links_into(eve, target)]
        list(pool.map(lambda path: expect(204, eve, "DELETE", path), paths))
    assert expect(200, eve, "GET", f"/columns/{target}")["labels"] == ["pii"]


def race_retirement(eve, turn):
    """Retires a new column while a report is linked to it. Exactly one of the two may succeed."""
    column = expect(201, eve, "POST", "/columns", {"table_name": "race", "name": f"c{turn}"})["id"]
    report = expect(201, eve, "POST", "/reports", {"name": f"Race {turn}"})["id"]
    removal = expect(201, eve, "POST", "/removals", {"column_id": column})["id"]
    link = {"from_column": column, "to_report": report, "kind": "copied"}
    with ThreadPoolExecutor(2) as pool:
        retired = pool.submit(call, eve, "POST", f"/removals/{removal}/complete")
        linked = pool.submit(call, eve, "POST", "/links", link)
    statuses = (retired.result()[0], linked.result()[0])
    assert statuses in [(200, 409), (409, 201)], (retired.result(), linked.result())


with serving() as (eve, ann, sam):
    run_sql(REGISTER)
    ask_questions(eve)
    propose_removals(eve, ann)
    remove_links(eve, ann)
    propose_again(eve)
    with ThreadPoolExecutor(8) as pool:
        list(pool.map(lambda turn: race_retirement(eve, turn), range(100)))
        list(pool.map(lambda turn: race_link_removals(eve, sam, turn), range(100)))
