// The first street teaches tipping, bridging and swinging, on surfaces that all grip well.
import ./place { Job, Place, Prop, box, ground, leaning_back }

pub const first_house: Prop = box(:house, -7.0, -0.7, 0.0, 7.5)

pub fn market_row() -> Place {
  Place {
    name: "Market Row",
    weather: :morning,
    start: leaning_back(0.0, 0.0, wall: -0.7),
    start_along: 2.0,
    props: [
      ground(:cobbles, -40.0, 80.0),
      first_house,
      box(:stall, 3.0, 6.2, 0.0, 1.2),
      box(:crates, 8.6, 11.0, 0.0, 1.2),
      box(:railing, 12.5, 12.7, 0.0, 1.55),
      box(:stall, 16.6, 20.2, 0.0, 1.3),
      box(:crates, 21.8, 24.8, 0.0, 2.2),
      box(:house, 26.6, 36.0, 0.0, 3.6),
      box(:house, 36.0, 42.0, 0.0, 9.0),
    ],
    jobs: [
      Job {
        x: 4.6,
        y: 3.8,
        words: "Apples",
        hint: "Hold → to lean out until the ladder tips. Then hold ↑ to climb to the blank sign.",
        route: "right 1.8, up 1.4, rest 0.6",
      },
      Job {
        x: 9.8,
        y: 3.8,
        words: "Bakery",
        hint: "Stand on the very last rung and keep holding →. The ladder swings right over his head.",
        route: "right 2.7, up 2",
      },
      Job {
        x: 18.4,
        y: 3.9,
        words: "Cheese",
        hint: "Swing onto the railing, and walk past it to tip the ladder. The ladder may touch the ground, but he won't.",
        route: "right 2.6, up 2, rest 1, right 1.8, up 2, rest 0.5",
      },
      Job {
        x: 32.6,
        y: 6.2,
        words: "Tea Rooms",
        hint: "Climb past a corner, and the ladder tips up onto it. Take the crates, and then the roof.",
        route: "right 2.6, up 2, rest 0.7, right 2.6, up 2, rest 1, right 2.7, up 2",
      },
    ],
  }
}
