// The streets, in the order that they're met.
import ./canal { canal }
import ./fish_street { fish_street }
import ./market_row { market_row }
import ./place { Place }

pub const places: List<Place> = [market_row(), fish_street(), canal()]
