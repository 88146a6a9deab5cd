# Column Lineage Register

The register records how a warehouse's columns are made from each other, and which reports use them.
Before you change a column, it tells you whose reports would break, whose would change silently and which
expose sensitive values. When you want to drop a column, it gathers those owners' sign-offs first.

Engineers register the columns and the links between them. Stewards label the sensitive columns, and
approve the masks that hide their values. Anyone may own a report. The register is an HTTP service that
keeps its data in Postgres.

## Running it
You need Stet, and Postgres 14 or later with ICU, which the usual packages have. This starts the server in
the background, on a development database, and waits for it to answer:

    export ADMIN_TOKEN=$(openssl rand -hex 16)
    stet run &
    until curl -sf 127.0.0.1:8080/healthz; do sleep 1; done

For real use, `stet release` writes a build to out/. That runs on the database that `DATABASE_URL` names,
which has to use UTF-8. `HOST` and `PORT` say where it listens, and `HOSTS` lists the names that it
answers to.

## An example: retiring a column
Run these in the same shell, with curl 7.82 or later. The ids are those of a new database. First the admin
adds an engineer, a steward and an analyst, and issues their tokens.

```sh
api() { curl -s -X "$2" "127.0.0.1:8080$3" -H "Authorization: Bearer $1" ${4:+--json} ${4:+"$4"}; echo; }
api $ADMIN_TOKEN POST /accounts '{"name": "Eve", "role": "engineer"}'
api $ADMIN_TOKEN POST /accounts '{"name": "Sam", "role": "steward"}'
api $ADMIN_TOKEN POST /accounts '{"name": "Ann", "role": "analyst"}'
EVE=$(api $ADMIN_TOKEN POST /accounts/2/token | cut -d'"' -f4)
SAM=$(api $ADMIN_TOKEN POST /accounts/3/token | cut -d'"' -f4)
ANN=$(api $ADMIN_TOKEN POST /accounts/4/token | cut -d'"' -f4)
```

Eve registers a salary, and a total that's made from it. Ann's report shows the total, and Sam labels the
salary as sensitive. Eve then asks what a change to the salary would do.

```sh
api $EVE POST /columns '{"table_name": "raw.staff", "name": "salary"}'
api $EVE POST /columns '{"table_name": "mart.teams", "name": "total"}'
api $EVE POST /links '{"from_column": 1, "kind": "summarized", "to_column": 2}'
api $ANN POST /reports '{"name": "Payroll"}'
api $ANN POST /links '{"from_column": 2, "kind": "copied", "to_report": 1}'
api $SAM PUT /columns/1/labels '{"labels": ["pay"]}'
api $EVE GET /columns/1/impact
```

The last answer says that Ann's report would break, that it exposes `pay`, and by which path.

```json
{"column": {"id": 1, "table_name": "raw.staff", "name": "salary", "labels": ["pay"]},
 "totals": {"breaks": 1, "changes_silently": 0, "exposes": 1},
 "items": [{"report": {"id": 1, "name": "Payroll", "owner_id": 4, "owner_name": "Ann"},
            "effect": "breaks", "exposes": ["pay"],
            "path": [{"link_id": 1, "from": "raw.staff.salary", "kind": "summarized", "to": "mart.teams.total"},
                     {"link_id": 2, "from": "mart.teams.total", "kind": "copied", "to": "Payroll"}]}]}
```

Eve proposes to remove the salary. The proposal lists Ann's report, for her to sign off.

```sh
api $EVE POST /removals '{"column_id": 1, "reason": "gross_pay replaces it"}'
api $EVE GET /removals/1/reports
```

```json
{"items": [{"report_id": 1, "name": "Payroll", "owner_id": 4}]}
```

The salary can't be retired while a live report depends on it, whoever has signed. So Eve makes the total
from a new column, and removes the old link. The total keeps the label that the link brought it.

```sh
api $EVE POST /columns '{"table_name": "raw.staff", "name": "gross_pay"}'
api $EVE POST /links '{"from_column": 3, "kind": "summarized", "to_column": 2}'
api $EVE DELETE /links/1
api $EVE GET /columns/2
```

```json
{"id": 2, "table_name": "mart.teams", "name": "total", "labels": ["pay"]}
```

Ann still has to agree. Once she has signed off, Eve completes the removal, and the salary is retired.

```sh
api $ANN PUT /removals/1/sign-off
api $EVE POST /removals/1/complete
api $EVE GET /columns/1
```

```json
{"id": 1, "table_name": "raw.staff", "name": "salary", "labels": ["pay"], "retired_at": "…"}
```

## How far you can trust it
For the links that a request loads, it's proved that an impact misses no report, that a label follows
copied values until an approved mask, and that completing a removal is refused while a report depends on its
column or a listed sign-off is missing. A proof can't see what SQL does, so loading and saving are only
tested. So are roles, quotas and requests that overlap. [The last section](#whats-proved-and-whats-tested)
has the whole list.

The rest of this page is the fine print. NOTES.md has the rules that must always hold, and the small ones
that aren't here.

## Routes
An account is an `analyst`, an `engineer`, a `steward` or an `admin`, and no role includes another.
Every account may use each `GET`, and may own reports. Fields in brackets are optional.

| Route | Who | What |
|-|-|-|
| `POST /accounts` | admin | `name`, `role` |
| `POST`, `DELETE /accounts/:id/token` | admin | Replaces or ends its token. Account 1's is `ADMIN_TOKEN`, so it gets 409 `token_is_a_setting` |
| `GET /accounts`, `/me` | | |
| `POST /columns` | engineer | `table_name`, `name` |
| `GET /columns`, `/columns/:id` | | Filters: `table_name`, `name` |
| `PUT /columns/:id/labels` | steward | `labels`, such as `["pii"]`, in place of those that it had |
| `POST /reports` | anyone | `name`. It's live, and the caller owns it |
| `GET /reports`, `/reports/:id` | | Filters: `owner_id`, `status` |
| `PUT /reports/:id/status` | its owner | `status`: `live` or `archived` |
| `PUT /reports/:id/owner` | its owner, admin | `owner_id` |
| `POST /links` | engineer, or the report's owner | `from_column`, `kind`, `to_column` or `to_report`, [`note`] |
| `GET /links`, `/links/:id` | | Filters: `from_column`, `to_column`, `to_report`, `kind`, `removed=true` |
| `DELETE /links/:id` | engineer; into a report, only its owner | A column keeps the labels that it brought |
| `PUT`, `DELETE /links/:id/approval` | steward | Approves a mask, or takes that back |
| `PUT /lineage` | engineer | `table_name`, `columns`, [`row_sources`], [`retire_unlisted`], [`dry_run`] |
| `GET /columns/:id/impact` | | Each live report that depends on it, with the worst path |
| `GET /columns/:id/sensitivity`, `/reports/:id/sensitivity` | | The labels that reach it, with a path from each labeled column |
| `GET /exposures` | | Each live report that a label reaches, with a path from the nearest source. Filter: `label` |
| `POST /removals` | engineer | `column_id`, [`reason`] |
| `GET /removals` | | Filters: `column_id`, `status`, and `awaiting`, an account that has yet to sign |
| `GET /removals/:id`, `/removals/:id/reports` | | The affected owners or reports, and who has signed |
| `PUT`, `DELETE /removals/:id/sign-off` | an affected owner | Signs off, or takes that back |
| `POST /removals/:id/complete` | engineer | Retires the column, or gets 409 `column_in_use` or `sign_off_missing` |
| `POST /removals/:id/withdraw` | engineer | |
| `GET /healthz` | needs no token | |

A list has up to `limit` `items`, 100 at most. If it has a `next`, send that as `after` for more. A
write that's repeated with the same `Idempotency-Key` header is done once, apart from a new token.

On every route but `/healthz`, a name in the query that the route doesn't take gets 400, with that name as
`field`. So does one with no value, except that an empty `after` means the first page. A write that takes
no body gets 400 for any but an empty one or `{}`. None of those changes anything, and without a good
token it's still 401.

## Columns
Among columns that aren't retired, a table's name and a column's name are unique together, whatever their
case and however their accents are encoded.

Case is matched a letter at a time. So `straße` and `STRASSE` are different columns and share no labels,
and the same goes for `adı` and `ADI`. A few rare pairs, such as `I` and `i` each followed by U+0307, can't
be registered side by side, and yet share no labels either.

A new column's `table_name` or `name` gets 400 if it has a Unicode format character (category Cf), such
as a byte order mark or a zero-width space. Other look-alikes remain different columns, such as `pay`
with a Latin and with a Cyrillic `a`.

A new column, from `POST /columns` or a definition, starts with the own labels that its namesake has at
that moment. A namesake is a retired column with the same table and name. If there are several, only the one
with the highest id counts. Labels that merely reached it don't come along, and nor do its links. The new
column's labels flow as any others do, and count in a definition's `newly_exposes`, but not in its
`kept_labels`. A steward can take them off.

## Links
| A link's `kind` | Passes on values | Passes on labels |
|-|-|-|
| `copied`, `summarized` | yes | yes |
| `masked` | yes | until a steward approves it |
| `filters`, `joins` | no | no |

A report depends on a column if any path of links leads to it from that column, even one that's just a
filter. It `breaks` if some path passes the column's values to it, and otherwise it `changes_silently`. It
`exposes` the column's labels, its own or inherited, if some path passes those on too.

Values that were copied stay where they are. So when a link between two columns is removed, each label
that its target would lose becomes one of the target's own, even if either column is retired. It then
flows on from there, until a steward takes it off. If the target would have over 20 labels of its own,
the request gets 409 `quota`, and the link stays. Removing a link into a report keeps nothing.

## A table's definition
`PUT /lineage` registers a table's columns, and all of the links into them, by name and in one step.
With `dry_run` it saves nothing, and gets the status and reply that the real request would. To go on
from the example above:

```sh
api $EVE POST /columns '{"table_name": "raw.staff", "name": "is_active"}'
api $EVE PUT /lineage '{"table_name": "mart.teams", "dry_run": true,
  "columns": [
    {"name": "total", "sources": [{"table_name": "raw.staff", "name": "gross_pay", "kind": "summarized"}]},
    {"name": "largest", "sources": [{"table_name": "raw.staff", "name": "gross_pay", "kind": "summarized", "note": "max"}]}],
  "row_sources": [{"table_name": "raw.staff", "name": "is_active", "kind": "filters"}]}'
```

That answers:

```json
{"added_columns": ["largest"], "retired": [], "not_listed": [],
 "links": {"added": 3, "removed": 0, "unchanged": 1}, "kept_labels": [],
 "reports": [{"report": {"id": 1, "name": "Payroll", "owner_id": 4, "owner_name": "Ann"},
              "path": [{"link_id": 2, "from": "mart.teams.total", "kind": "copied", "to": "Payroll"}],
              "newly_exposes": []}],
 "totals": {"affected": 1, "newly_exposed": 0}}
```

- **Names** match among columns that aren't retired, and an unknown listed column is registered. A
  source has to be registered or listed. An unknown source, a column that's listed twice or a name that
  matches two old spellings gets a 400 that names the field.
- **The links** into the listed columns become exactly those given. A row source `filters` or `joins`,
  and is linked to every listed column. A link that's given twice counts as first given, `sources` first.
- **An existing link** keeps its id and approval, unless a different `note` is given. Then it's removed
  and added anew, unapproved. Links into reports stay, and so do those into the table's other columns,
  which `not_listed` names if they remain unretired.
- **Only the state before and the result count.** A removed link's target keeps each label that the
  link brought it and the resulting links don't, judged before any are kept. `kept_labels` has each such
  column's `name` and `labels`. Over 20 of its own is 409 `quota`, and a live report that would depend on
  a retired column is 409 `column_retired`. Open removals ask the owners of new dependents.
- **`reports`** has each live report that depends on a column that gained or lost a link, with a shortest
  path from such a column and the labels that reach it now and didn't before. Those with any come first,
  then by id. The list ends at 100, or once its paths have 10,000 links, and `totals` counts them all.
- **A definition** has 1 to 1,000 columns and up to 20,000 distinct links, or gets 400 with the field
  `columns`. Its body may have 2 MiB.

With `"retire_unlisted": true`, the same step retires the table's unlisted columns that are unused, and
`retired` names them, in order of id.

- **A column is unused** if, by the resulting links, nothing depends on it, at any depth and by any kind
  of link, except archived reports, retired columns and the table's unlisted columns. One that's in use
  stays as it is, and the request still succeeds.
- **Owners still sign off.** An unused column also stays if its open removal lacks a sign-off, or if it
  has none open and a withdrawn one listed a report that's live. So does each unlisted column on which it
  depends, at any depth and by any kind of link. Propose its removal if need be, gather the sign-offs and
  send the definition again.
- **Each gets a completed removal,** proposed and closed by the caller, with the reason
  `not in the table's definition`. If it has an open one, that's completed instead, and keeps its reason
  and proposer. The column keeps its links and labels, and its name is free.

## Removals
A proposal lists each live report that depends on its column. It also lists each live report that any
earlier proposal for that column listed, whether or not that still depends on it. Each is listed once,
unsigned, under its present owner. An archived one is added if it's made live while the proposal is open.

A report that stopped depending on the column before any proposal listed it isn't asked. So if an
engineer removes a link before the first proposal, the owners beyond that link don't sign.

## Limits on large requests
- A request that follows links has 5 s of CPU time. With cycles and thousands of different labels, a
  definition on 200,000 columns can get 503 or 500.
- Such a request also fails if it needs over 1 GiB, 3 s between two statements or 30 s in all. Three million
  links fit, and five million don't.
- A write that adds about a million sign-offs at once can get 503. So can a definition that retires 200,000
  columns.
- Definitions that are sent at the same time may have to wait for each other, and one can get 503. That's
  so even if they're of different tables.

## What's proved, and what's tested
A proof can't see what SQL does. So these rules are proved of the links, labels and sign-offs that a route
passes in, and it's only tested that the right ones are loaded, and that the results are saved.

**These are proved of the answers,** for any links at any depth:
- **Impact.** It lists every report that depends on the column, once, with a path of real links. It says
  `breaks` exactly when some path passes values, and then shows such a path. Its totals of `breaks` and
  `changes_silently` are exact.
- **Labels.** A column's labels reach another column or a report exactly when some path passes values and
  has no approved mask. `/exposures` lists each such report once, with a shortest such path from a labeled
  column. A sensitivity lists each source once.
- **Pages.** A page of any of those has everything after `after`, up to its `next`, or to the end if it
  has none. The reply has that page's ids, effects and links.
- **Kept labels.** Whether one link is removed or a definition replaces many, a column is to keep just the
  labels that a removed link brought it and the resulting links don't. With those kept, no column or report
  loses a label. For one link, they're just those that its target would lose, and nothing gains one either.
- **A definition's effect on reports.** The search for what newly reaches a report finds just what gets
  there now and didn't before. Using it for `newly_exposes`, and to ask for sign-offs, is only tested.
- **A definition's list of reports.** It's in order, has none twice, skips none before its end and gives
  each a shortest real path. Its length, and copying it into the reply, are only tested.
- **Completing a removal.** The check objects exactly when a report depends on the column, or a listed
  sign-off is missing. `POST /removals/:id/complete` fails if it objects.
- **Unused columns.** An unlisted column counts as unused exactly when it isn't held for a sign-off, no
  report depends on it, and no column does but retired ones and unlisted ones that aren't held.

**These are proved of the routes that write.** They say which steps a request has to take if it succeeds.
- Only the functions that src/main.stet lists can write to the database.
- No route runs for a known caller until the request has passed a check of its query and body. What that
  check refuses is only tested.
- Adding a link, defining a table or bringing a report back puts each affected live report through a
  check. That the check refuses a retired column, and asks for sign-offs, is only tested.
- A proposal asks for a sign-off for every report that depends on the column, and every one that was
  found on an earlier proposal. A handover asks the new owner.
- When a link that carries labels into a column is removed, the labels to keep are sent to be saved.
- A dry run asks for its transaction to be rolled back.
- Without `retire_unlisted`, a definition skips the step that retires columns. That step picks just the
  unused ones among those found to be unlisted, and none on which one that was found to lack a sign-off
  depends. That the flag does run the step is only tested.

**Postgres checks a few rules at run time.** A column is retired only by a completed removal with no listed
sign-off missing. Only masks are approved, and never by whoever registered them. No token is stored for
account 1.

**The rest is only tested.** Besides what's named above, that means these things:
- **Finding things.** Tests check that archived reports are left out, that the `label` filter works, and
  that the right reports are found on earlier proposals. They also check which columns are found to be
  unlisted, retired, under an open removal or short of a sign-off.
- **Replies.** Tests check their names and labels, an impact's `exposes` and its total, a page's size, and a
  definition's totals, `retired` and `not_listed`.
- **Definitions.** Tests check which links one adds and removes, that sending it again changes nothing, and
  that a dry run gets the real reply.
- **Other writes.** Tests check the labels that a new column starts with, and that a report that's brought
  back is asked again if an earlier proposal listed it. They also check that the remaining routes add no
  dependency, remove no link and retire no column.
- **Every route.** Tests check roles, quotas and limits, which names are allowed, that they're unique, and
  what happens when requests overlap.

The main tests are these:
- src/main.tests compares the whole server with a plain model, reading each answer in pages.
- src/access.tests tries each route as each role, and searches for requests that break a rule of
  src/rules.tests. Those say that no live report depends on a retired column, that every affected
  owner is asked, even after a withdrawal, and that no column loses a label with a link or by being
  registered again. Both tests cover routes that are added later. A real database doesn't have those
  rules, since they would make all writers take turns, so a write by hand in psql can break them.
- Other tests race a retirement and a proposal against new dependents, a sign-off against a handover
  and a retirement, and a link's removal against another's and against a steward's labels. A definition
  is raced against another, a reader, a retirement, a proposal and a link's being added or removed.
  One that retires columns is raced against new dependents, a sign-off's being taken back, a proposal and
  other retirements.
- src/inputs.tests sends each route query names and bodies that it doesn't take, and empty filters.
- src/fair_share.tests has one account send hundreds of slow requests, while another has to be served.
- test/readme.py runs this page's examples on the built server, and compares the answers.

test/large.py, which needs Python and psql, runs the built server on 200,000 columns, 440,000 links
and 10,000 reports, with one path of 100,000 links. The slowest request there takes 2 to 3 s. Each
page follows the links afresh, and so does removing a link that carries labels into a column.

test/large_definition.py replaces 20,000 links near the top of that register, with 5,000 different
labels and all 10,000 reports affected. That takes 5 to 7 s, and under 1 s if nothing has changed. It then
retires 1,000 columns, and finds 1,000 more in use, in under 2 s. Retiring 100,000 at once, tried by hand,
took 16 to 27 s of the 30 s that a request has.
test/definitions.py tries a definition's limits on a new database.

An impact, `/exposures` and a proposal take a few seconds at most straight after a load, whatever dry runs or
refused requests came before, since they don't need Postgres to have analyzed it. test/first_load.py asks
for them straight after 601 definitions and a dry run. test/stale_statistics.py does so on 72,000 links and
9,000 reports, with the statistics missing or wrong in five ways. Each takes about a second or less, and
has to take under 5 s.
