# Reviews

## 2027-01-09, of d792696

I drove the built page in Chromium by keys, mouse and touch, on a desktop and nine smaller screens.
I tried carrying on before and after a finish, half-typed numbers, a held Enter, Undo, a link opened
twice, two windows editing and playing at once, the browser's Back, and full or damaged storage. I
also ran the rules on 15,000 random streets and 18,000 crossings of Fig Lane, adding ice far beyond
him afterward. In the random streets no move was refused, and every kept crossing resumed.

Moves have times in seconds. Fig Lane, the plain way and one more jump are as in the ticket on
carrying on: a stall from 3.0 to 6.2 m, crates from 8.6 to 11.0 m and barrels from 13.6 to 16.0 m, all
1.2 m high, with Pears, Plums and Figs 4.6, 9.8 and 14.8 m along and 3.8 m up. The plain way is
`right 1.8, up 1.4, rest 1, right 2.7, up 2`, and one more jump is `up 0.5, right 2.7, up 2`.

### Bugs, worst first

**1. A route on a fence freezes the page for a minute, and closing it then loses the crossing.**
- Input: build forty railings side by side from 1.1 to 9.1 m, each 0.2 m wide, on the ground and 0.8 m
  high. Put the only sign 5.5 m along and 2.8 m up. Play `right 1.8, rest 1, up 0.2, rest 280, up 2`,
  as someone would who was called away. Then press Share, and open the link in another browser.
- Right: waits of about 5 s. README.md gives that for a five-minute route "with the ladder lying on
  forty narrow pieces", and the owner let that limit stand.
- Seen: the link took 62 s to open, and Share took 62 s. With `rest 270`, the finish froze the page for
  54 s. With `rest 60`, the link still took 14 s.
- With a second sign 1.0 m along and 3.0 m up, and `rest 90`, I closed the frozen tab a few seconds
  after the finish. The map then said "Not crossed yet", with no record, route or signs so far.

**2. Ice that's added 45 m beyond him can cost a painted sign.**
- Input: a street with one slope of tiles on the ground, from 5.3 to 6.9 m, that rises to 1.6 m. Its
  signs are 7.6 m along and 2.3 m up, and 11.6 m along and 2.2 m up. Play
  `up+right 0.9, right 2, rest 1, up+right 2.5`, which paints the first. Edit, pan to 57 m, and add a
  stretch of ice, which goes from 55.0 to 59.0 m.
- Right: nothing asks, and Try it has "1 of 2 signs" and 0:06. The ticket keeps every sign that can be
  kept, and in its case 3 ice beyond him costs nothing. The ladder never comes near this ice.
- Seen, in a page test: it asks, with "1 sign would go blank", and a yes leaves "0 of 2 signs" and
  0:00. The same moves in the changed street paint that sign at the same moment, 0.03 mm away.
- It's rare. It came in 24 of 182 similar crossings of this street, in 4 of 8,346 random streets with a
  painted sign, where it cost up to two, and never in Fig Lane.

**3. On a phone on its side, tapping a nudge button a few times answers Yes.**
- Input: at 667×375, finish Fig Lane, cross it again as far as Plums, and press Edit. Select the stall,
  and tap the middle of Bottom's + four times, at four taps a second, to raise it 0.4 m.
- Right: the question waits for an answer, since no edit may lose a sign, a record or a route without
  a yes. The finish card guards against stray taps in the same way.
- Seen: "Yes, change it" opens under the finger, and takes any tap after its first half second. The
  record, the route and both signs were gone, and Undo can't bring them back. Two taps half a second
  apart do it too, and so do five on Pears' Along + at 568×320. Yes also overlaps a nudge button at
  640×360, 740×360 and 844×390, but not on an upright phone or a desktop.

**4. With storage full, an edit that wasn't saved still deletes the stored crossing.**
- Input: in Fig Lane, play the plain way, press Edit, and fill the browser's storage. Pan to 1 m, add a
  wall, and say yes to "2 signs would go blank". It says "Not saved". Reload.
- Right: Fig Lane as it was, with "2 of 3 signs so far". README.md says that while a change is unsaved,
  "the stored crossing stays as it was too".
- Seen: the street is as it was, without the wall, but both signs are gone.

### For the owner to decide

README.md names both of these, and both can hurt.

- **Is the wait at each edit acceptable?** On the fence in bug 1, after one minute of climbing up and
  down, each 0.1 m nudge to a sign 30 m along froze the page for 13 s. The ticket set out to save half
  a minute a nudge.
- **Should a new sign that he'd have painted on the way cost his signs?** Add can choose such a place
  by itself. In Fig Lane, paint only Pears, press Edit, and add a sign. It asks, with "1 sign would go
  blank", and doesn't say why. A yes puts the sign behind him, 1.1 m along, and leaves "0 of 4 signs",
  before there's any chance to move it.

## 2027-01-09, of ae07827

I looked where the review above didn't, and didn't retry its four bugs. In Chromium I tried the
layout at over thirty sizes, with a 20-character name, and a 21st street. I tried blocked storage, a
damaged record, and going Back to a page after another tab had played on. I tried where the keyboard
goes after the map, drags that are interrupted, double taps, and 1,900 random clicks, keys and drags.
In each of the town's streets, Retry, Show me and a reload gave back the same pose and paint.

I ran the rules on 12,000 random crossings of the town and 15,000 of random streets. No move was
refused, no ladder failed to settle, and every kept crossing resumed. Resizing the far end of the
piece that he stands on cost no sign in 11,000 tries. The first three of README.md's limits did no
harm that I could find. In 10,000 more crossings of the town, his shoulders went at most 0.41 m into
a wall, and no end skidded away from rest with its gauge under 60. Four of 11,354 checkpoints moved
after a retry whatever was pressed, and he could play on from the one that I followed up.

### Bug

**1. On a short, upright screen the gauges can't be read, and they cover Climb down.**
- Input: open Fish Street on a touch screen whose page is 360×511, and hold the middle of Climb down.
  A small phone's page can be that short once the browser's bars are showing, and so can half of a
  split screen.
- Right: two gauges and four buttons that work, as at 360×512. SPEC.md says that a gauge shows how
  close an end is to slipping, and this street's first hint is to "watch the gauge". README.md says
  that the four buttons do for a finger what the keys do.
- Seen: each gauge is 10 pixels wide and has no dial. Their words are printed over each other and over
  Climb down, where they take the touches on 41% of the button. He doesn't climb, and the clock stays
  at 0:00.
- The dials are also gone at 320×454, 320×488, 375×500, 390×400 and 412×430, with 22% to 58% of the
  button covered. At 480×320 the button is clear, but the dials are gone.

### For the owner to decide

- **Should Back a sign lie where Try it was?** It does on upright phones 375, 390 and 412 pixels wide,
  and it doesn't ask. At 390×844, play the plain way in Fig Lane, press Edit, and tap the middle of Try
  it twice, 0.6 s apart. That leaves "1 of 3 signs", and the jump has to be played again. A second tap
  within half a second is dropped, so an ordinary double tap is safe.
