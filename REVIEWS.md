# Reviews

## 2027-01-07, at cfc1809
**No bug was found.** These were tried on the running server, with a real Postgres:
- 85 random histories of 150 steps, against a model written for this review. They had definitions with
  dry runs, repeats and `retire_unlisted`, cycles, masks, labels, handovers, proposals and sign-offs.
  Impacts, labels, definitions' replies and the lists of sign-offs all matched.
- 4,800 mixed requests, 12 at a time. No live report came to depend on a retired column, no owner of one
  went unasked, and no name was registered twice.
- Strangers, wrong roles, repeated keys, and `kill -9` during a definition. That saved nothing, and the
  retry was done once.
- Names, notes and labels such as `NULL`, `{x,y}` and `\`, the longest names, 20,000 of the longest
  notes, misspelled and repeated fields, and extreme ids.
- A new database filled by 3,000 definitions, and registers of up to 2.9 million links. There an impact
  took 10 s, and a definition 9 to 21 s.

### For the owner to decide
Each of these was seen, and could hurt a user, but the spec, README.md or NOTES.md allows it. The worst
is first.

1. **A column that's dropped and listed again comes back with no label.** A steward labels `m.b` `pii`.
   A definition of `m` with `retire_unlisted` leaves `b` out, and the next lists it again. The new `m.b`
   has no label, so a report that copies it isn't in `/exposures`, and neither reply warns of that. The
   ticket asks for a new column, but this lets an engineer shed a steward's label by accident.
2. **`PUT /lineage?dry_run=true` is a real run.** With `retire_unlisted` in its body, it retired `m.b`
   for good, and its 200 looked just like a dry run's. `dry_run` belongs in the body, where an unknown
   name gets 400, but one in the query is ignored.
3. **A few names don't match their own capitals.** Register `adı` and label it `pii`, and then define its
   table as `ADI`, with `retire_unlisted`. `adı` is retired, and `ADI` is added with no label. So it goes
   for `straße` and `STRASSE`, and for `µg` and its capitals. NOTES.md says "whatever their case", but
   matching these would also merge `adı` with `adi`, and `maße` with `masse`, which a test keeps apart.
4. **One request can cut a live report off from a column and retire it, with no sign-off.** `k.a` is
   copied from `k.b`, and Ann's live report copies `k.a`. Define `k` as `a` with no sources, with
   `retire_unlisted`. `b` is retired, and only the engineer's reply names Ann's report. This is the
   ticket's case 5.
5. **A missing sign-off holds back a column, but not its source** (the open question in NOTES.md). `j.c`
   is copied from `j.b`, and its open removal lists Ann's report, which she archives without signing. A
   definition that drops both keeps `c` and retires `b`. Bringing her report back then gets 409
   `column_retired`, so keeping `c` did her no good.
6. **Some writes can't finish in their 30 s, however often they're sent.** Each got 503, and saved nothing.
   - On test/large.py's register, one link that makes its 10,000 reports depend on 150 columns with open
     removals, by `POST /links` or by a definition. `POST /links` failed with 100 too, and took 8 s with 20.
   - Retiring 200,000 columns of one table at once.
7. **A definition that's sent along with others may wait long, and be refused.** On 40,000
   columns, 200 definitions of different tables were sent four at a time. One got 503 after 19 s of
   conflicts. Sent one at a time, none of 40 took over 0.6 s.
