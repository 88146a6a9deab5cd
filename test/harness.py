"""What the scripts share: the built server, calls to it and a large register."""
import contextlib, json, os, subprocess, time, urllib.error, urllib.request

ADMIN = "the-admin-token-for-this-script"
WIDTH, LAYERS, REPORTS, DEPTH = 5_000, 20, 10_000, 100_000
MESH = WIDTH * LAYERS
ROOT, CHAIN_START, CHAIN_END = MESH + 1, MESH + 2, MESH + 2 + DEPTH
DEEP_REPORT = REPORTS + 1

# A mesh of 100,000 columns and 340,000 links, in which every column and report depends on ROOT,
# and beside it one chain of 100,000 copies.
REGISTER = f"""
insert into warehouse_column (table_name, name)
  select 'warehouse.table_' || n / 50, 'column_' || n from generate_series(1, {CHAIN_END}) n;
update warehouse_column set labels = '{{pii}}' where id in ({ROOT}, {CHAIN_START});
insert into report (name, owner_id, status)
  select 'Report ' || n, 3, 'live' from generate_series(1, {DEEP_REPORT}) n;
insert into link (from_column, to_column, to_report, kind, note, registered_by)
  select *, '', 2 from (
    select {ROOT}, n, null::int, 'copied' from generate_series(1, {WIDTH}) n
    union all
    select (n / {WIDTH} - 1) * {WIDTH} + (n * stride) % {WIDTH} + 1, n + 1, null, kind
    from generate_series({WIDTH}, {MESH - 1}) n,
      (values (1, 'copied'), (7, 'summarized'), (13, 'joins')) ways (stride, kind)
    union all
    select {MESH} - (n * 5 + k) % {WIDTH}, null, n, case when n % 2 = 0 then 'copied' else 'filters' end
    from generate_series(1, {REPORTS}) n, generate_series(1, 5) k
    union all
    select n, n + 1, null, 'copied' from generate_series({CHAIN_START}, {CHAIN_END - 1}) n
    union all
    select {CHAIN_END}, null, {DEEP_REPORT}, 'copied') links;
analyze warehouse_column, report, link
"""

TABLES = ["warehouse_column", "link", "report", "removal", "sign_off"]

# Autovacuum comes once a minute, and would hide a slow plan if it came during a load.
NO_AUTOVACUUM = "".join(f"alter table {table} set (autovacuum_enabled = off);" for table in TABLES)


def call(token, method, path, body=None):
    headers = {"authorization": f"Bearer {token}", "content-type": "application/json"}
    data = None if body is None else json.dumps(body).encode()
    request = urllib.request.Request(os.environ["URL"] + path, data, headers, method=method)
    try:
        reply = urllib.request.urlopen(request, timeout=120)
    except urllib.error.HTTPError as refusal:
        reply = refusal
    return reply.status, json.loads(reply.read() or "null")


def expect(status, token, method, path, body=None):
    began = time.monotonic()
    got, reply = call(token, method, path, body)
    if (took := time.monotonic() - began) > 0.2:
        print(f"{took:5.1f} s  {method} {path}", flush=True)
    assert got == status, (method, path, got, reply)
    return reply


def promptly(status, token, method, path, body=None):
    began = time.monotonic()
    reply = expect(status, token, method, path, body)
    assert time.monotonic() - began < 5, (method, path)
    return reply


def hire(name, role):
    account = expect(201, ADMIN, "POST", "/accounts", {"name": name, "role": role})
    return expect(201, ADMIN, "POST", f"/accounts/{account['id']}/token")["token"]


def wait_until_up():
    for _ in range(600):
        try:
            return urllib.request.urlopen(os.environ["URL"] + "/healthz", timeout=5)
        except OSError:
            time.sleep(0.1)
    raise TimeoutError("the server didn't start")


def run_sql(statements):
    psql = ["psql", "-q", "-v", "ON_ERROR_STOP=1", os.environ["DATABASE_URL"]]
    subprocess.run(psql, input=statements, text=True, check=True)


@contextlib.contextmanager
def running():
    """Runs the server."""
    settings = {**os.environ, "ADMIN_TOKEN": ADMIN}
    with open("server.log", "w") as log:
        server = subprocess.Popen([os.environ["PROGRAM"]], env=settings, stdout=log, stderr=log)
    try:
        wait_until_up()
        yield
    except BaseException:
        print(*open("server.log").readlines()[-10:], sep="")
        raise
    finally:
        server.terminate()
        server.wait()


@contextlib.contextmanager
def serving():
    """Runs the server, and gives the tokens of an engineer, an analyst and a steward."""
    with running():
        yield hire("eve", "engineer"), hire("ann", "analyst"), hire("sam", "steward")


def source(table_name, name, kind="copied", **more):
    return {"table_name": table_name, "name": name, "kind": kind, **more}


def define(eve, definition, counts):
    """Sends a dry run and then the real request. `counts` is added/removed/unchanged."""
    tried = expect(200, eve, "PUT", "/lineage", {**definition, "dry_run": True})
    assert expect(200, eve, "PUT", "/lineage", definition) == tried
    assert "{added}/{removed}/{unchanged}".format(**tried["links"]) == counts, tried["links"]
    return tried
