// Streets for tests to build on.
import ../helpers/playing { played_in }
import ../rules/crossing { Crossing }
import ../town/place { Kind }
import ./layout
import ./own { Own }
import ./piece { Piece }
import ./plan { Board, Draft, Plan, Thing }

pub fn block(kind: Kind, left: Int, right: Int, bottom: Int, top: Int) -> Piece {
  Piece { kind, form: :block, left, right, bottom, top }
}

pub const stall = block(:stall, 30, 62, 0, 12)
pub const crates = block(:crates, 86, 110, 0, 12)
pub const barrels = block(:barrels, 136, 160, 0, 12)
pub const pears = Board { x: 46, y: 38, words: "Pears" }
pub const plums = Board { x: 98, y: 38, words: "Plums" }
pub const figs = Board { x: 148, y: 38, words: "Figs" }

pub fn planned(draft: Draft) -> Plan {
  Plan(draft) catch flaw { panic("{flaw.reason}") }
}

pub fn pear_lane() -> Plan {
  planned(Draft {
    name: "Pear Lane",
    weather: :morning,
    pieces: [stall, crates],
    signs: [pears, plums],
  })
}

pub fn fig_lane() -> Plan {
  planned(Draft {
    name: "Fig Lane",
    weather: :morning,
    pieces: [stall, crates, barrels],
    signs: [pears, plums, figs],
  })
}

pub fn stretch(kind: Kind, left: Int, right: Int) -> Piece {
  Piece { kind, form: :stretch, left, right }
}

// The ladder skids on this slope, so the least difference in the forces shows in where it stops.
pub fn tile_hill() -> Plan {
  planned(Draft {
    name: "Tile Hill",
    weather: :morning,
    pieces: [Piece { kind: :tiles, form: :rising, left: 53, right: 69, top: 16 }],
    signs: [Board { x: 76, y: 23, words: "Hats" }, Board { x: 116, y: 22, words: "Caps" }],
  })
}

pub const up_the_hill = "up+right 0.9, right 2, rest 1, up+right 2.5"

pub fn changed(before: Plan, gone: Thing?, new: Thing?) -> Plan {
  planned(before.swapped(gone, new))
}

// This paints Pears, or Apples in Market Row.
pub const to_pears = "right 1.8, up 1.4, rest 0.6"

pub const plain_way = "right 1.8, up 1.4, rest 1, right 2.7, up 2"

pub const one_more_jump = "up 0.5, right 2.7, up 2"

// It takes 7.7 s, since he doesn't rest at Pears.
pub const quick_way = "right 1.8, up 1.6, right 2.7, up 2"

pub fn played(design: Plan, moves: Str) -> Crossing {
  played_in(layout.place_of(design).street(), moves)
}

pub fn crossed(design: Plan, moves: Str) -> Own {
  Own { plan: design }.crossed(played(design, moves))
}
