// Ice holds almost nothing. The town ends with a run downhill, balanced on one end of the ladder.
import ./place { Job, Place, box, ground, leaning_back, shape }

pub fn frost_fair() -> Place {
  Place {
    name: "Frost Fair",
    weather: :snow,
    start: leaning_back(0.0, 0.0, wall: -0.7),
    start_along: 2.0,
    props: [
      ground(:cobbles, -60.0, 5.8),
      box(:house, -8.0, -0.7, 0.0, 7.5),
      box(:crates, 3.0, 5.8, 0.0, 1.4),
      ground(:ice, 5.8, 14.8),
      box(:wall, 11.8, 14.8, 0.0, 2.0),
      box(:cobbles, 14.8, 18.6, -99.0, 2.5),
      box(:barrels, 16.2, 18.6, 2.5, 3.6),
      shape(:ice, [(18.6, -99.0), (31.4, -99.0), (31.4, 0.0), (18.6, 2.5)]),
      ground(:cobbles, 31.4, 120.0),
      box(:stall, 34.6, 38.6, 0.0, 1.3),
      box(:house, 42.0, 48.0, 0.0, 8.0),
    ],
    jobs: [
      Job {
        x: 4.4,
        y: 3.8,
        words: "Skates",
        hint: "The last street, and the river mist has frozen on it. Start with the crates.",
        route: "right 2, up 2, rest 0.3",
      },
      Job {
        x: 12.6,
        y: 4.4,
        words: "Cocoa",
        hint: "An end on the ice holds only while a corner takes the strain. Go down to it, and swing quickly onto the wall.",
        route: "right 4.7, down 2, rest 0.1, right 2, up 2, rest 0.3",
      },
      Job {
        x: 17.4,
        y: 6.0,
        words: "Chestnuts",
        hint: "Up to the barrels at the top of the hill.",
        route: "right 2.4, up 2, rest 0.3",
      },
      Job {
        x: 36.0,
        y: 3.7,
        words: "Frost Fair",
        hint: "Swing onto the slope, climb down, and lift the ladder upright. Then skate! Tap ← and → to balance until the cobbles.",
        route: "right 2.9, down 2, right 1.2, rest 0.6, right 0.5, rest 1, left 0.3, rest 0.3, right 0.3, rest 0.3, left 0.3, right 1.1, up 2, rest 0.5",
      },
    ],
  }
}
