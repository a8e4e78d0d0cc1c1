// Rain has made the stones slick. This street is about stopping a skid, and about using one.
import ./place { Job, Place, box, ground, leaning_back }

pub fn fish_street() -> Place {
  Place {
    name: "Fish Street",
    weather: :rain,
    start: leaning_back(0.0, 0.0, wall: -2.2),
    start_along: 2.4,
    props: [
      ground(:wet_stone, -60.0, 100.0),
      box(:house, -9.0, -2.2, 0.0, 7.5),
      box(:barrels, -2.2, -1.2, 0.0, 1.7),
      box(:stall, 5.6, 8.6, 0.0, 1.3),
      box(:wall, 10.6, 13.4, 0.0, 2.6),
      box(:barrels, 15.4, 19.2, 0.0, 1.7),
      box(:house, 23.6, 32.0, 0.0, 8.5),
    ],
    jobs: [
      Job {
        x: -0.2,
        y: 6.7,
        words: "Oysters",
        hint: "Wet stone! Climbing high pushes the foot outward, so watch the gauge. Hold → as you climb, to take the strain off.",
        route: "up+right 1, right 0.3",
      },
      Job {
        x: 7.1,
        y: 3.9,
        words: "Kippers",
        hint: "That stall is out of reach, so let the foot skid: stay high, and don't lean. Then swing from the far end.",
        route: "rest 2.5, up 2, rest 0.1, right 2.1, up 2, rest 0.3",
      },
      Job {
        x: 16.9,
        y: 4.3,
        words: "Eel Pies",
        hint: "Swing up onto the yard wall, and from there across to the barrels.",
        route: "right 2.4, up 2, rest 0.4, right 2.6, up 2, rest 0.5",
      },
      Job {
        x: 21.6,
        y: 6.7,
        words: "The Mermaid",
        hint: "Step down, and swing the ladder against the inn. Then lean ← as you climb, or the foot will go.",
        route: "right 2.5, up 2, rest 0.5, right 1.8, up 0.8, up+left 1.2, left 0.5",
      },
    ],
  }
}
