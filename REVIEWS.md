# Reviews

## 2027-01-09, a second look (747569a)

This one looked where the review below didn't: the tour, the built-in puzzles, the picture, the help
and small screens. It found four bugs, all small. None loses a factor or a tank. The code hasn't
changed since that review, so its bugs and questions still stand. Cells are given as (column, row).

### Bugs, worst first

**1. "How it works" opens scrolled to its end, with the rule of the tank out of sight.**

- Input: press "How it works" on a phone of 390 by 664 pixels.
- Right answer: it opens at its title and first paragraph, which says what a trade is.
- What it did: it opened 229 pixels down. Its first line was the lower half of the example, "18" and
  "36", and then came "So a spare factor sinks" and the list of keys. A laptop's window of 1366 by
  625 opened it 100 pixels down, and one of 375 by 550 showed little but the help on keys.

**2. The numbers of neighboring taps are printed over each other.**

- Input: on that phone, in Empty tank, hang a tap of 2,310 at (70, 8) and one of 1,260 at (76, 8).
- Right answer: both can be read. The funnels stand clear of each other, and nothing else on the
  page says what a tap will pour.
- What it did: the 0 of one lay over the 1 of the other, so they looked like one number. In a window
  1280 pixels wide, two taps of 1,000,000 in the same places overlap too.

**3. Share says that a puzzle will be solved as soon as it opens, and it isn't.**

- Input: in Empty tank, paused, stand a jar for 3 at column 56. Pour 3 down each of columns 50 to
  62, from row 53 to row 61, which fills 150 cells. Pour 2 from (50, 50) to (62, 50). Press Share,
  tick "As a puzzle", and open the link.
- Right answer: "Solved!". Share says "Its jars are full already, so it will be solved as soon as it
  opens.", and README.md says that such a puzzle "is solved at its first step".
- What it did: it opened running, and was still unsolved five seconds later.

**4. After Back, a reload doesn't give the last link that was opened.**

- Input: open the page with no link, and paste a link into its address. Press Back, and reload.
- Right answer: the link's tank. README.md says that a reload gives "the last link that was opened or
  brought back", and after Back the page still shows that tank, as "Shared tank".
- What it did: Back took the link out of the address, and the reload gave Springs and the tour.

### For the owner to decide

Each of these was seen, and may be deliberate.

- **Should a phone show "Solved!" by the tank?** At 390 by 664 it's 300 pixels below the screen, and
  the only sign in sight is that the jar's label glows. "Drain, and keep my drawing" is down there
  too. "Next puzzle" leaves the page scrolled down, with the new question and most of the tank hidden.
- **Should a blocked tap say so?** In A jar of 3s, draw a sieve for 3 from (50, 6) to (62, 6), right
  across the tap's mouth, and open the taps. Nothing pours, and nothing says why. That keeps the rule
  that taps fill only clear water, but it's a natural first try for a student.
- **Should reading by the arrow keys, or choosing a number, end the tour?** Neither does. On a fresh
  page at Fast, Springs was turned over and replaced after 19 seconds, while it was being read.
- **Should the tour set a person's tank aside before it plays with it?** In Hourglass, paused, draw a
  wall at (10, 30), and press "Tour the scenes". Once the scene changes, bring the tank back. It has
  run to rest and is upside down, with the wall at (101, 31). A tank that isn't on the tour is set
  aside untouched.

### What was tried, and held

The page was driven in Chromium with a software GPU, from `stet run` and as built for release. No
other browser, real phone or real GPU was tried.

- The whole tour, and then 20 more rounds of Surprise me, with no error or stall. The script's memory
  didn't grow over the tour. Hourglass joins its 2s and 3s when it's turned over, as it says.
- All four puzzles, solved by touch on a phone's screen, and reached by "Next puzzle".
- The picture came back after the GPU's process was crashed, and after the page was hidden, shrunk
  to one pixel and stretched to 5000 by 3000. With no WebGPU, the page says so.
- The lens on 97, 7,921, 100,000, 524,288, 912,673, 999,999 and 1,000,000. The ledger's count of
  digits, against the whole product, in 30 states of six scenes.
- Shortcuts with Caps Lock, with nothing focused, in the list of scenes and behind both dialogs. A
  quick stroke out through the tank's side, which left no gap. A question edited in the middle, and
  by an input method. Eight sizes of window from 320 pixels wide, none of which scrolled sideways.

## 2027-01-09, after the Drop tool (691f536)

Two bugs, neither in the arithmetic, the drops or the links. Cells are given as (column, row).

### Bugs, worst first

**1. A paused shared tank that the tour replaced comes back running, which spoils what was set up.**

- Input: Share Empty tank, and open the link, which opens paused. Draw walls down columns 49 and 51,
  from row 55 to row 61. Drop 18 at (50, 61), and 12 at (50, 60). Press "Tour the scenes", and then
  "Bring back my last tank", which is the button beside it.
- Right answer: the tank is paused, with 12 over 18. README.md says that a tank that's brought back
  and "is itself a shared one, is paused or running as it was". It does come back paused if it's
  replaced by choosing Springs and pressing Play.
- What it did: the tank came back running, and at once held 6 over 36. No button returns to 12 over
  18, since "Start again" gives the link's empty tank.

**2. A tap exactly four cells from another replaces it in some columns, and not in others.** (Small.)

- Input: in Empty tank, hang taps at (38, 10) and (42, 12). Start again, and hang them at (44, 10)
  and (48, 12). Each pair is four cells apart, along a diagonal.
- Right answer: one tap each time. README.md says that a new tap "replaces any within four cells of
  it", and one at (44, 14) does replace one at (44, 10).
- What it did: the first pair left one tap, and the second left two. Of 17 such pairs across the
  tank, 8 left two.

### For the owner to decide

Each of these was seen, and may be deliberate.

- **Should every tank come back paused if it was left paused?** Only those that a link is involved
  with do. Drop 12 over 18 in a paused Empty tank, press "Tour the scenes" and bring it back: it
  runs, and the pair has traded before it can be paused. The same happens if a puzzle's link is
  pasted, and another scene is chosen before the tank is brought back.
- **Should a touch that changes nothing cost the tank that was set aside?** Drop a 7, press "Start
  again", have a jar refused at column 2, and choose Springs. "Bring back my last tank" now gives an
  empty tank, and the 7 is gone for good. So it is after Pour or Tap with 101 typed, or Erase or
  Scoop on clear water. Only a refused drop is excused.
- **Is the limit on drops too low?** This is README.md's open question, and small numbers reach it.
  The third 1,000 in one cell is refused, as are the fourth 97, the fifth 100 and the tenth 12.
- **Can a finger aim a drop?** On a phone 390 pixels wide, a cell is under 4 pixels high. If the
  finger rolls 3 pixels before it lifts, the drop is made, but the card is left on the next cell,
  saying "1" and "Clear water has no prime factors." Pinching the tank to zoom doesn't zoom, and
  makes a drop under the first finger.
- **Should a number that would fit on one line break on the card?** One line ended "524,288 over
  30,030 trades to 2 over 7,", and the next was "872,184,320." That keeps the rule of breaking after
  a comma, but can be read as "2 over 7".

### What was tried, and held

The page was served by `stet run`, and driven in Chromium by mouse, key and emulated touch events.
Pictures came from a software GPU. No other browser, real phone or real GPU was tried.

- 840 random drops, pours, sieves, walls, scoops, taps, jars, steps, reopened links and tanks brought
  back, mostly at the tank's edges and middle. After each, a separate reader of the link checked the
  ledger against every cell, and each drop against ordinary arithmetic.
- A full tank with all 25 primes and a cell of 137 digits. It opened in about 2 seconds, and settled
  with every count kept and each cell dividing its lower neighbors. Two pages took the same 40 steps
  from a link to The sorting roof.
- Links that were cut, had text added, or had a good checksum over a cell of 2^20, too few cells, an
  unknown prime in a sieve or a question that isn't UTF-8. Back and Forward between links.
- Questions that were blank, of several lines, in Hebrew, of 200 joined emoji or flags, or began
  with a byte order mark. Typed numbers such as "+12", "1.000", "1e3" and thirty 9s.
- Held and repeated keys, a double tap, a canceled touch, a right click, a drag out of the tank,
  tools while it turns, a puzzle chosen in mid-pour, and draining and solving a shared puzzle.
