// Water, with little to stand on. The widest gaps need the speed of a fall from the top rung.
import ./place { Job, Place, Prop, box, leaning_back, shape }

pub fn canal() -> Place {
  Place {
    name: "Tanners' Canal",
    weather: :afternoon,
    hazard: :canal(0.5, 38.4),
    start: leaning_back(0.0, 2.0, wall: -0.5),
    start_along: 1.5,
    props: [
      box(:cobbles, -60.0, 0.5, -99.0, 2.0),
      box(:house, -8.0, -0.5, 2.0, 9.0),
      barge(5.35, 9.0),
      box(:jetty, 10.4, 12.2, -4.0, 0.6),
      box(:post, 13.7, 14.0, -4.0, 1.3),
      barge(14.5, 18.2),
      box(:bridge, 18.9, 26.4, -4.0, 2.2),
      barge(30.3, 37.6),
      box(:cobbles, 38.4, 100.0, -99.0, 1.0),
    ],
    jobs: [
      Job {
        x: 6.4,
        y: 2.5,
        words: "Boats",
        hint: "The barge is more than a ladder away. Climb to the very top before you lean →, and the fall will carry you over.",
        route: "up 1.5, right 1.5, rest 4.2",
      },
      Job {
        x: 15.8,
        y: 2.6,
        words: "Rope",
        hint: "Swing to the jetty, and then onto the post. Walk over it like a seesaw.",
        route: "right 2.6, up 2, rest 1.2, right 2.6, up 2, rest 0.4",
      },
      Job {
        x: 24.6,
        y: 4.8,
        words: "Toll",
        hint: "Up onto the bridge, and along it.",
        route: "right 1.8, up 2, rest 1.3, right 2.7, up 2",
      },
      Job {
        x: 31.6,
        y: 2.5,
        words: "The Otter",
        hint: "Another leap. Start a swing, and when the ladder is about halfway up, hold ↑ as well as →.",
        route: "right 1.2, up+right 2, rest 1",
      },
    ],
  }
}

fn barge(left: F64, right: F64) -> Prop {
  shape(:barge, [(left + 0.6, -1.2), (right - 0.6, -1.2), (right, 0.0), (left, 0.0)])
}
