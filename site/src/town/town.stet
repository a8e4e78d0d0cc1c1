// The streets, in the order that they're met.
import ./market_row { market_row }
import ./place { Place }

pub const places: List<Place> = [market_row()]
