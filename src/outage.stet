// An outage is a run of days on which a board is hidden while its poster stays up.
import server/store
import ./days { Span }

// By site and id. A site's outages may overlap.
pub type Outages = store.Table<(Text, Text), Span>
