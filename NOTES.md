# Notes

## Open questions
None.

## Rules that must always hold
1. If my report depends on a column, however indirectly, that column's impact lists it once, with a path
   that's made of registered links, and says rightly whether it would break or change silently.
2. A sensitive label follows copied values to any depth, and stops only at an approved mask.
3. Only a steward labels a column or approves a mask, and nobody approves their own mask. The exceptions are
   under rule 4: a kept label is put on a column that it reached, and a new column starts with its retired
   namesake's.
4. Removing a link between columns never changes which labels any column or report has, counting those that
   reach it, even when requests overlap. A definition never takes one of those labels away, and retiring a
   column and registering it again never loses one of its own.
5. No live report ever depends on a retired column, whichever of them changed last.
6. A column isn't retired until every affected owner has signed off, and nobody signs for me. While a removal
   is open, the present owner of each live report that depends on its column is asked to sign. Withdrawing and
   proposing again never spares a live report's owner from signing.
7. A table's definition takes effect wholly or not at all, and no answer shows part of one, even when
   requests overlap. Sending the same definition again changes nothing.
8. Without `retire_unlisted`, a definition retires nothing. It never retires a column that it lists, one of
   another table, or one on which a column that it holds for a missing sign-off depends.
9. A request with a query name or a body that its route doesn't take changes nothing.

## Other rules
SPEC.md and README.md give the rest.

### Names
- A name has up to 200 characters, with no control characters and no space at either end. A note or a reason has up to 1,000, with no NUL. A 400 for any of those names the field.
- A label is 1 to 50 of a-z, 0-9, - and _, and a column has up to 20.
- Table `a.b` with column `c`, and table `a` with column `b.c`, are two columns, though a path shows both as `a.b.c`.
- An old column that has a format character in its names can be read, linked and retired, and a definition may list it or use it as a source. A search that has that character finds it.
- Columns, reports and links can't be renamed or edited.

### Links and masks
- Links may form cycles, and two columns may have one link of each kind.
- An engineer may remove a link between two columns alone, since the register has to follow the warehouse. It keeps who removed the link, and when.
- A mask is approved for all labels, including those that are added later, and for values that were copied before it was a mask. One that's removed and added again needs a new approval.
- Approving a mask again keeps its first approver. Any steward may take the approval back.
- An archived report is in no impact or list of exposures, but its own sensitivity can be asked for.

### Definitions
- A new column is registered as the request spells it and its table, even if the table's other columns spell that differently.
- A listed column may be its own source, and a row source that's listed is linked to itself too.
- A `note` that's null isn't given, and an empty one is.
- A removed link that carries labels "brings" each one that its source had, even one that only got there round a cycle, through the link's own target.
- A definition that's both over a quota and on a retired column gets 409 `quota`. Any 400 about its columns or sources comes before either.
- A column is in use even if what depends on it does so only through a retired column.
- A dry run doesn't use up its `Idempotency-Key`. It may leave gaps in the ids of later columns, links and removals, as a refused request may.

### Removals
- A column has one open removal at a time.
- An affected owner is the owner of each report that a removal lists, and columns have no owners. It lists any live report that comes to depend on the column while it's open. A listed report needs its sign-off even once it's archived or moved off the column, and so holds back a definition too.
- A sign-off covers the owner's reports that the removal lists at that time, and they're asked again for a later one. Signing again keeps the time of the first sign-off.
- A report that's handed over during an open removal needs its new owner's sign-off, and the removal no longer shows the old owner for it. Handing it to its own owner changes nothing.
- Anyone may hold up a removal, by linking a live report of theirs to the column. The way out is for an admin to hand it over, which also lets the new owner sign. Nobody can decline a handover.
- An admin can issue any account's token, and so has to be trusted not to sign as someone else.
- Retirement is final. A retired column can't get new links, but keeps its old ones, so its labels still flow and those links are still dependencies. Adding a link or making a report live gets 409 `column_retired` if a live report would then depend on one, so remove the old link first.

### Requests and limits
- A page of paths ends early once they have 10,000 links in all. A path is never cut short.
- A report has up to 2,000 links. Anyone but an engineer may register up to 10,000 reports and 100,000 links, even if the reports are then archived or handed over. Past those, a write gets 409 `quota`. Removed links don't count, and nor does what you're handed.
- Engineers are trusted not to overfill the register, and nothing limits how many removed links are kept.
- Each copy of the server runs 4 of an account's requests at once, and the rest wait. One that waits for 20 s, or comes when the account has 100 under way, gets 429 `busy`.
- The 400 for a query name or a body that a route doesn't take comes before a 403, a missing row's 404 and a repeated key's reply. A body over 64 KiB still gets 413, `{}` may have spaces in and around it, and a `GET`'s body is ignored.
- A filter that's given twice gets 400.
- `/healthz` says that the server is up, and doesn't ask the database.
