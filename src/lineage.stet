// The lineage graph: columns and reports, and the links between them.
import json { Json }
import sql { Row }

pub type Node = column(Int) | report(Int)

// What a link's source does for its target: it's copied into it, say, or it filters its rows.
pub type Kind = copied | summarized | masked | filters | joins
pub Kind is Json
pub Kind is Row
