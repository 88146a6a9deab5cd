# Column Lineage Register

An HTTP service on Postgres that follows warehouse columns into reports. SPEC.md is the brief, and
NOTES.md has the rules.
