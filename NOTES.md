# Notes

## Open questions
SPEC.md is a short brief. These are the readings that were chosen, for the owner to confirm.

1. **What breaks, and what changes silently?** A report *breaks* if the column's values reach it, by
   copies, summaries and masks. It *changes silently* if every path to it has a filter or a join,
   even if the report itself filters on that very column. Both count as depending on the column.
2. **Does a summary stop a label?** No. The brief says that a label stops *only* at an approved mask,
   and `max(salary)` is somebody's salary. A filter or a join copies no values, so it carries no label.
3. **Do sign-offs let a column go while a live report depends on it?** No, both rules hold. An owner
   signs off, and their report is also archived or moved off the column.
4. **Who is an affected owner?** The owner of each live report that depended on the column at any
   time while the proposal was open. Columns have no owners.
5. **May an engineer remove a link between two columns alone?** Yes, since the register has to follow
   the warehouse. That ends the labels and dependencies that ran through it, and a proposal that's
   made afterward doesn't ask those owners. The register keeps who removed the link, and when.
6. **Is a mask approved for one label, or for all?** For all, including labels that are added later.

## Rules that must always hold
1. If my report depends on a column, however indirectly, that column's impact lists it, and says
   rightly whether it would break or change silently.
2. Each affected report is listed once, with a path that's made of registered links.
3. A sensitive label follows copied values to any depth, and stops only at an approved mask.
4. Only a steward labels a column or approves a mask, and nobody approves their own mask.
5. No live report ever depends on a retired column, whichever of them changed last.
6. A column isn't retired until every affected owner has signed off, and nobody signs for me.
