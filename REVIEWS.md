# Reviews

## 2027-01-09, after the Drop tool (691f536)

Two bugs, neither in the arithmetic, the drops or the links. Cells are given as (column, row).

### Bugs, worst first

**1. A paused shared tank that the tour replaced comes back running, which spoils what was set up.**

- Input: Share Empty tank, and open the link, which opens paused. Draw walls down columns 49 and 51,
  from row 55 to row 61. Drop 18 at (50, 61), and 12 at (50, 60). Press "Tour the scenes", and then
  "Bring back my last tank", which is the button beside it.
- Right answer: the tank is paused, with 12 over 18. README.md says that a tank that's brought back
  and "is itself a shared one, is paused or running as it was". It does come back paused if it's
  replaced by choosing Springs and pressing Play.
- What it did: the tank came back running, and at once held 6 over 36. No button returns to 12 over
  18, since "Start again" gives the link's empty tank.

**2. A tap exactly four cells from another replaces it in some columns, and not in others.** (Small.)

- Input: in Empty tank, hang taps at (38, 10) and (42, 12). Start again, and hang them at (44, 10)
  and (48, 12). Each pair is four cells apart, along a diagonal.
- Right answer: one tap each time. README.md says that a new tap "replaces any within four cells of
  it", and one at (44, 14) does replace one at (44, 10).
- What it did: the first pair left one tap, and the second left two. Of 17 such pairs across the
  tank, 8 left two.

### For the owner to decide

Each of these was seen, and may be deliberate.

- **Should every tank come back paused if it was left paused?** Only those that a link is involved
  with do. Drop 12 over 18 in a paused Empty tank, press "Tour the scenes" and bring it back: it
  runs, and the pair has traded before it can be paused. The same happens if a puzzle's link is
  pasted, and another scene is chosen before the tank is brought back.
- **Should a touch that changes nothing cost the tank that was set aside?** Drop a 7, press "Start
  again", have a jar refused at column 2, and choose Springs. "Bring back my last tank" now gives an
  empty tank, and the 7 is gone for good. So it is after Pour or Tap with 101 typed, or Erase or
  Scoop on clear water. Only a refused drop is excused.
- **Is the limit on drops too low?** This is README.md's open question, and small numbers reach it.
  The third 1,000 in one cell is refused, as are the fourth 97, the fifth 100 and the tenth 12.
- **Can a finger aim a drop?** On a phone 390 pixels wide, a cell is under 4 pixels high. If the
  finger rolls 3 pixels before it lifts, the drop is made, but the card is left on the next cell,
  saying "1" and "Clear water has no prime factors." Pinching the tank to zoom doesn't zoom, and
  makes a drop under the first finger.
- **Should a number that would fit on one line break on the card?** One line ended "524,288 over
  30,030 trades to 2 over 7,", and the next was "872,184,320." That keeps the rule of breaking after
  a comma, but can be read as "2 over 7".

### What was tried, and held

The page was served by `stet run`, and driven in Chromium by mouse, key and emulated touch events.
Pictures came from a software GPU. No other browser, real phone or real GPU was tried.

- 840 random drops, pours, sieves, walls, scoops, taps, jars, steps, reopened links and tanks brought
  back, mostly at the tank's edges and middle. After each, a separate reader of the link checked the
  ledger against every cell, and each drop against ordinary arithmetic.
- A full tank with all 25 primes and a cell of 137 digits. It opened in about 2 seconds, and settled
  with every count kept and each cell dividing its lower neighbors. Two pages took the same 40 steps
  from a link to The sorting roof.
- Links that were cut, had text added, or had a good checksum over a cell of 2^20, too few cells, an
  unknown prime in a sieve or a question that isn't UTF-8. Back and Forward between links.
- Questions that were blank, of several lines, in Hebrew, of 200 joined emoji or flags, or began
  with a byte order mark. Typed numbers such as "+12", "1.000", "1e3" and thirty 9s.
- Held and repeated keys, a double tap, a canceled touch, a right click, a drag out of the tank,
  tools while it turns, a puzzle chosen in mid-pour, and draining and solving a shared puzzle.
