// High above the street. Tiles grip even on a gable, but slate is a toboggan run.
import ./place { Job, Place, box, ground, leaning_back, shape }

pub fn rooftops() -> Place {
  Place {
    name: "The Rooftops",
    weather: :dusk,
    hazard: :alleys(3.0),
    start: leaning_back(0.0, 8.0, wall: -0.7),
    start_along: 1.5,
    props: [
      ground(:cobbles, -60.0, 120.0),
      box(:house, -8.0, -0.7, 0.0, 14.5),
      box(:house, -0.7, 1.5, 0.0, 8.0),
      box(:house, 3.2, 10.2, 0.0, 7.4),
      shape(:tiles, [(3.0, 7.4), (10.4, 7.4), (6.7, 9.9)]),
      box(:house, 12.4, 16.4, 0.0, 9.2),
      box(:house, 16.4, 26.8, 0.0, 6.0),
      shape(:slate, [(16.4, 6.0), (27.0, 6.0), (16.4, 10.6)]),
      box(:house, 29.2, 35.4, 0.0, 5.0),
      box(:house, 35.4, 43.4, 0.0, 5.0),
      shape(:tiles, [(35.4, 5.0), (43.4, 5.0), (39.4, 7.6)]),
      box(:house, 43.4, 52.4, 0.0, 5.0),
      box(:house, 52.4, 58.0, 0.0, 13.0),
    ],
    jobs: [
      Job {
        x: 8.8,
        y: 11.1,
        words: "Hats",
        hint: "Bridge the alley. Tiles grip well, so you can swing from the slope, and tip over the ridge.",
        route: "right 1.7, up 2, rest 0.1, right 2.7, up 2, rest 0.3",
      },
      Job {
        x: 14.2,
        y: 11.6,
        words: "Pianos",
        hint: "Hang off the end, and swing onto the next roof.",
        route: "right 2, up 2, rest 0.3",
      },
      Job {
        x: 30.7,
        y: 7.4,
        words: "Laundry",
        hint: "Slate won't hold you, so tip over and ride it down. Get to the middle of the ladder as it slides, or one end will dive down the alley.",
        route: "right 2.4, up 2, rest 1, up 1, rest 2.8, down 2, rest 0.2",
      },
      Job {
        x: 47.6,
        y: 7.4,
        words: "Grand Hotel",
        hint: "One more gable, and then the hotel.",
        route: "right 2.4, up 2, rest 0.1, right 2.5, up 2, rest 0.1, right 3, down 2, rest 0.2, right 2.2, up 2",
      },
    ],
  }
}
