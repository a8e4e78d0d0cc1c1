// The streets, in the order that they're met.
import ./canal { canal }
import ./fish_street { fish_street }
import ./frost_fair { frost_fair }
import ./market_row { market_row }
import ./rooftops { rooftops }
import ./place { Place }

pub const places: List<Place> = [market_row(), fish_street(), canal(), rooftops(), frost_fair()]
