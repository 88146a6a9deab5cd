# Notes

## Open questions
None.

## Rules that must always hold
1. If my report depends on a column, however indirectly, that column's impact lists it, and says
   rightly whether it would break or change silently.
2. Each affected report is listed once, with a path that's made of registered links.
3. A sensitive label follows copied values to any depth, and stops only at an approved mask.
4. Only a steward labels a column or approves a mask, and nobody approves their own mask. There are two
   exceptions. A label that's kept under rule 8 or 12 is put on a column that it reached, and a new column
   starts with its retired namesake's, under rule 16.
5. No live report ever depends on a retired column, whichever of them changed last.
6. A column isn't retired until every affected owner has signed off, and nobody signs for me.
7. While a removal is open, the present owner of each live report that depends on its column is asked to sign.
8. Removing a link between columns never changes which labels any column or report has, counting those
   that reach it, even when requests overlap.
9. Withdrawing and proposing again never spares a live report's owner from signing.
10. A table's definition takes effect wholly or not at all, and no answer shows part of one, even when
    requests overlap.
11. Sending the same definition again changes nothing.
12. A definition never takes a label from any column or report, counting those that reach it.
13. Without `retire_unlisted`, a definition retires nothing.
14. A definition never retires a column that it lists, or one of another table.
15. A request with a query name or a body that its route doesn't take changes nothing.
16. Retiring a column and registering it again never loses one of its own labels.
17. A definition never retires a column on which one that it keeps for a missing sign-off depends.

## Other rules
- A report breaks if the column's values reach it. It changes silently if every path to it has a filter or a join, even if the report itself filters on that very column. Both count as depending on the column.
- A summary doesn't stop a label, since `max(salary)` is somebody's salary. A filter or a join copies no values, so it carries none.
- A mask is approved for all labels, including those that are added later.
- Sign-offs don't let a column go while a live report depends on it. An owner signs off, and their report is also archived or moved off the column.
- An affected owner is the owner of each live report that depended on the column at any time while the proposal was open, or that an earlier proposal for the column listed, however long ago. Columns have no owners.
- An engineer may remove a link between two columns alone, since the register has to follow the warehouse. It keeps who removed the link, and when.
- Anyone may hold up a removal, by linking a live report of theirs to the column. The way out is for an admin to hand it over, which also lets the new owner sign. Nobody can decline a handover.
- A column's table and name are unique together, whatever their case and however their accents are encoded, among columns that aren't retired.
- If the first release let in two spellings of a column, and both are retired, a new one only gets the labels of the one with the higher id.
- Table `a.b` with column `c`, and table `a` with column `b.c`, are two columns, though a path shows both as `a.b.c`.
- A column that already has a format character in its names can still be read, linked and retired, and is found by a search that has that character.
- Columns, reports and links can't be renamed or edited. A link that's removed and added again needs a new approval.
- Links may form cycles, and two columns may have one link of each kind.
- A definition's new column is registered as the request spells it and its table, even if the table's other columns spell that differently.
- A definition may list an old column that has a format character, or use it as a source.
- A listed column may be its own source, and a row source that's listed is linked to itself too.
- In a definition, a `note` that's null isn't given, and an empty one is.
- A removed link that carries labels "brings" each one that its source had, even one that only got there round a cycle, through the link's own target.
- A definition that's both over a quota and on a retired column gets 409 `quota`. Any 400 about its columns or sources comes before either.
- With `retire_unlisted`, a definition retires each unlisted column of its table on which, by the resulting links, nothing depends but archived reports, retired columns and the table's unlisted columns that lack no sign-off. Each gets a completed removal, which is its open one if it has one.
- An unlisted column lacks a sign-off, and so stays, if its open removal does, even for an archived report, or if it has none open and a withdrawn one listed a report that's live.
- A column is in use even if what depends on it does so only through a retired column.
- A dry run doesn't use up its `Idempotency-Key`. It may leave gaps in the ids of later columns, links and removals, as a refused request may.
- A link that was removed before labels were kept has left none behind.
- Retirement is final. A retired column can't get new links, but keeps its old ones, so its labels still flow and those links are still dependencies.
- Adding a link, sending a definition or making a report live gets 409 `column_retired` if a live report would then depend on a retired column. Remove the old link first.
- An archived report is in no impact or list of exposures, but its own sensitivity can be asked for.
- A column has one open removal at a time. A withdrawn one's sign-offs don't count toward the next.
- A report that's archived when a proposal is made, and comes back while that's open, is asked if an earlier proposal for the column listed it.
- A proposal that was already open when proposals began to list the earlier ones' reports doesn't get those. Withdrawing it and proposing again brings them in.
- A sign-off covers the owner's reports that the removal lists at that time. They're asked again for a later one.
- A report that's handed over during an open removal needs its new owner's sign-off.
- An admin can issue any account's token, and so has to be trusted not to sign as someone else.
- A page of paths ends early once they have 10,000 links in all. A path is never cut short.
- A name has up to 200 characters, with no control characters and no space at either end. A note or a reason has up to 1,000, with no NUL. A 400 for any of those names the field.
- A label is 1 to 50 of a-z, 0-9, - and _, and a column has up to 20.
- A report has up to 2,000 links. Anyone but an engineer may register up to 10,000 reports and 100,000 links, even if the reports are then archived or handed over. Past those, a write gets 409 `quota`. Removed links don't count, and nor does what you're handed.
- Engineers are trusted not to overfill the register, and nothing limits how many removed links are kept.
- Each copy of the server runs 4 of an account's requests at once, and the rest wait. One that waits for 20 s, or comes when the account has 100 under way, gets 429 `busy`.
- An impact, `/exposures` and a proposal take a few seconds at most straight after a load, whatever dry runs or refused requests came before.
- A request that follows links fails if it needs over 1 GiB, 3 s between two statements or 30 s in all. Three million links fit, and five million don't.
- The 400 for a query name or a body that a route doesn't take comes before a 403, a missing row's 404 and a repeated key's reply. A body over 64 KiB still gets 413, `{}` may have spaces in and around it, and a `GET`'s body is ignored.
- `/healthz` says that the server is up, and doesn't ask the database.
