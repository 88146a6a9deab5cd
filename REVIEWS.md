# Reviews

## 2027-01-07, at cfc1809
**No bug was found.** These were tried on the running server, with a real Postgres:
- 85 random histories of 150 steps, against a model written for this review. They had definitions with
  dry runs, repeats and `retire_unlisted`, cycles, masks, labels, handovers, proposals and sign-offs.
  Impacts, labels, definitions' replies and the lists of sign-offs all matched.
- 4,800 mixed requests, 12 at a time. No live report came to depend on a retired column, no owner of one
  went unasked, and no name was registered twice.
- Strangers, wrong roles, repeated keys, and `kill -9` during a definition. That saved nothing, and the
  retry was done once.
- Names, notes and labels such as `NULL`, `{x,y}` and `\`, the longest names, 20,000 of the longest
  notes, misspelled and repeated fields, and extreme ids.
- A new database filled by 3,000 definitions, and registers of up to 2.9 million links. There an impact
  took 10 s, and a definition 9 to 21 s.

### For the owner to decide
Each of these was seen, and could hurt a user, but the spec, README.md or NOTES.md allows it. The worst
is first.

1. **A column that's dropped and listed again comes back with no label.** A steward labels `m.b` `pii`.
   A definition of `m` with `retire_unlisted` leaves `b` out, and the next lists it again. The new `m.b`
   has no label, so a report that copies it isn't in `/exposures`, and neither reply warns of that. The
   ticket asks for a new column, but this lets an engineer shed a steward's label by accident.
2. **`PUT /lineage?dry_run=true` is a real run.** With `retire_unlisted` in its body, it retired `m.b`
   for good, and its 200 looked just like a dry run's. `dry_run` belongs in the body, where an unknown
   name gets 400, but one in the query is ignored.
3. **A few names don't match their own capitals.** Register `adı` and label it `pii`, and then define its
   table as `ADI`, with `retire_unlisted`. `adı` is retired, and `ADI` is added with no label. So it goes
   for `straße` and `STRASSE`, and for `µg` and its capitals. NOTES.md says "whatever their case", but
   matching these would also merge `adı` with `adi`, and `maße` with `masse`, which a test keeps apart.
4. **One request can cut a live report off from a column and retire it, with no sign-off.** `k.a` is
   copied from `k.b`, and Ann's live report copies `k.a`. Define `k` as `a` with no sources, with
   `retire_unlisted`. `b` is retired, and only the engineer's reply names Ann's report. This is the
   ticket's case 5.
5. **A missing sign-off holds back a column, but not its source** (the open question in NOTES.md). `j.c`
   is copied from `j.b`, and its open removal lists Ann's report, which she archives without signing. A
   definition that drops both keeps `c` and retires `b`. Bringing her report back then gets 409
   `column_retired`, so keeping `c` did her no good.
6. **Some writes can't finish in their 30 s, however often they're sent.** Each got 503, and saved nothing.
   - On test/large.py's register, one link that makes its 10,000 reports depend on 150 columns with open
     removals, by `POST /links` or by a definition. `POST /links` failed with 100 too, and took 8 s with 20.
   - Retiring 200,000 columns of one table at once.
7. **A definition that's sent along with others may wait long, and be refused.** On 40,000
   columns, 200 definitions of different tables were sent four at a time. One got 503 after 19 s of
   conflicts. Sent one at a time, none of 40 took over 0.6 s.

## 2027-01-07, at c1dcf0c
**One bug was found,** and it's about speed. No wrong answer or lost data was seen. This review looked
where the last one didn't, on the running server with Postgres 15 at its default settings:
- New databases, filled by small or by wide definitions, and asked questions straight afterward.
- 10,000 tables that share column names, and test/large.py's register with up to 5,000 links that form cycles.
- 16 large impacts at once, and large writes during a steady flow of small ones.
- Two copies of the server, with their database connections cut every 0.4 s, while 500 retirements each
  raced a new link. Retried under its key, each write was done once, and just one of each pair won.
- An upgrade from the first release, with two spellings of a column, a byte order mark, a withdrawn removal
  and a used key. Then `pg_dump`, and a restore.
- Every list in pages of 1, 7 and 100, empty and repeated filters, nulls, and keys that are used again by
  another route, another account or a dry run.

### Bugs
1. **After a first load by small definitions, questions time out on 72,000 links, and a dry run makes that
   last.** On a new database, an engineer sends these to `PUT /lineage`, one at a time:
   - Table `t0`, with columns `c0` to `c29`.
   - For N from 1 to 800, table `tN` with those 30 columns. With P as N / 2, rounded down, each is `copied`
     from its namesake in `tP`. The row sources are `tP.c0` (`joins`) and `t0.c0` (`filters`). That's 90
     links a table.
   - A dry run of `t801`, made the same way but with 40 columns, the last ten copied from `c0` to `c9`.

   All of that has to fall between two of Postgres's autovacuum passes, which are a minute apart. It took
   47 s here, and 600 tables took about 20 s.

   **The right answer:** `GET /columns/1/impact` gets 200 within seconds. NOTES.md says that three million
   links fit, and this register has 72,000, with 24,030 columns and no reports. A dry run saves nothing, so
   it shouldn't change how later requests go.

   **What it did:** the impact got 504 after 30 s, and again five minutes later, with nothing else going on.
   Then `POST /removals` for column 1 got 503 after 30 s, and with that column labeled, `GET /exposures` got
   504. Once `t801` was sent for real, the impact and the proposal each took 0.2 s.
   - With 600 tables and the dry run, each impact took 27 to 30 s or got 504. That was still so after four
     minutes and a restart of the server.
   - With 600 tables and no dry run, one or two impacts in a row got 504, and after the next autovacuum pass
     they took 0.1 to 0.3 s. That happened with these sources, and twice with random ones. It didn't on a
     fourth database, where a pass came during the load.

### For the owner to decide
Each of these was seen, and could hurt a user, but the spec, README.md or NOTES.md allows it. The worst
is first.

1. **An admin's handover takes an owner off an open removal, and leaves no sign of that in it.** Ann's live
   report copies a column, and she hasn't signed for its removal. An admin hands the report to the engineer
   who proposed it, who archives it, signs and retires the column. The removal then lists only the engineer,
   as if Ann had never been asked. NOTES.md means this for an owner who holds a removal up.
2. **Approving a mask also clears the values that were copied before it.** `b` is labeled `pii`, and copied
   to `c`, which a live report copies. A definition changes that link to `masked`, so `c` keeps no label. A
   steward approves the mask, and the report leaves `/exposures`. README.md says that copied values stay
   where they are, and nothing in the approval's reply says that `c` had a plain copy.
3. **`POST /removals/:id/complete` with the body `{"dry_run": true}` retires the column for good.** Only
   `PUT /lineage` has dry runs, but this route ignores a body, where others refuse an unknown name.
4. **Cycles and thousands of labels can stop even a definition of one column.** Give test/large.py's
   register 2,000 different labels on its first layer, and 1,000 `summarized` links from its last four layers
   back to its first four. A dry run that gives `column_50000` one source then got 503 after 6 s, and took
   1.5 s without those links. With 5,000 labels it got 500, for a limit of 5 s of CPU time that NOTES.md
   doesn't give. With 1,000 labels or fewer, none failed.
5. **An engineer can link a column into my report, and can't take that back.** The engineer and an admin
   both get 403, so a mistaken link holds up the column's retirement until I remove it, or lose the report.
6. **An empty or misspelled filter lists everything.** `GET /links?to_column=` has every link, and
   `GET /columns?table=x` every column. A script that removes what it finds would remove the wrong ones.
7. **A few invisible characters still make a second column.** `f` followed by U+FE0F is registered beside
   `f`, without its labels, and U+3164 alone is a name. README.md refuses only format characters.
