# Sediment of Prime Factors

A tank of whole numbers that behave like sand. When two cells meet, the upper keeps their greatest
common divisor and the lower takes their least common multiple, so 12 over 18 becomes 6 over 36.
Spare factors sink and slide into heaps, and each stratum comes to rest on its own multiples.

    stet run     # serves it at http://127.0.0.1:8080, for a browser that has WebGPU
    stet test    # runs the tests, some of them in Chromium
    stet prove   # proves the claims

- **Pour** a number, or hang a **tap** that pours it for you. A cell is tinted by its factors, and
  has a bead with a slice of color for each one. Clear water is 1.
- **Drop** a number into one cell, to multiply what's there. So 5 dropped into 6 gives 30.
- Draw a **sieve** that passes only the primes you choose, or a **wall** that passes none.
- Touch any cell to **read** its number, its factors and its next trade. The Read tool adds a lens.
- Without a mouse, Tab to the tank. The **arrow keys** move the tool, faster with Shift, and holding
  Space or Enter uses it.
- **Turn the tank over**, slow it down or step it, and watch the product of all the cells hold still.
- Try the ready-made tanks, or the four **puzzles**, in which you fill jars by drawing sieves. Left
  alone, the page tours the tanks until you take over.
- Stand a **jar** on the floor, to be filled with a number of your choosing.
- **Share** the tank as a link, with a question of your own, or as a puzzle if it has a jar. The link
  holds the whole tank, so nothing is sent to a server or stored on the computer.
- If you replace a tank that you've changed with a tool, you can **bring it back**. Only the last
  such tank is kept, and nothing but the link in the address outlasts a reload.

## Known limits

- A tap exactly four cells from another may not replace it.
- Neighboring taps' long numbers can overlap, and a blocked tap doesn't say so.
- A puzzle that's shared with full jars is solved only if they're still full after a step, whatever
  Share says.
- After Back takes the link out of the address, a reload gives Springs.
- On a phone, a finger can miss a single cell, and pinching doesn't zoom the tank.

## The rules that it keeps

These are proved, for every state that the tank can be in, and whatever order its cells meet in:

- **A trade gives the gcd and the lcm.** That's in ordinary arithmetic, for numbers of any size.
  Where a sieve is in the way, the primes that it passes trade as usual, and the rest stay put.
- **Two equal numbers never change each other** when they trade.
- **A step is made of those trades alone,** one after another, each between a cell and a lower
  neighbor.
- **Factors only go down.** At every level of the tank, no trading leaves more of a prime above
  that level than there was.
- **The count of every prime factor is exact.** The ledger, which is the count of each prime that's
  shown under the tank, always matches the cells. Only pouring, dropping and scooping change a
  count. Turning the tank over doesn't, and settling leaves the product of all the cells as it was.
- **The tank gains just what its taps lose,** and gains nothing while they're shut. After a step's
  trades, each clear cell that has an open tap with something left gets that tap's next number, and
  no other cell changes. A tap starts with a batch of each of its numbers in turn.
- **A sieve passes only its chosen primes.** If sieves shut a region to some prime, then whatever
  its shape, no trading changes how many of that prime are inside.
- **The tank stops just when it has settled:** when no cell has more of a prime than a lower
  neighbor does, unless a sieve is in the way.
- **Left alone, any tank does settle,** with any taps open or shut. The proof doesn't say how soon.
- **A cell has a next trade just when it has one to make** with a lower neighbor, so none has one in
  a settled tank. It's the trade that those two cells would make if they met now, sieves and all.
- **The number that's typed is the number to pour.** It's accepted just when it's from 2 to
  1,000,000, is made of the tank's primes, and has either no commas or those that the page would
  write. Its factors then multiply out to it, and no two lists of factors give the same number.
- **A number is written with the right digits,** however long it is. The lens works out the right
  value too, or gives up just when that has over six digits.
- **Pour, Scoop, Sieve, Wall and Erase do their jobs on the cells that a stroke covers, and change
  no others.** A sieve gets just the chosen primes, and of these five only Pour and Scoop change a
  number. Using Tap or Read changes no cell.
- **Only Erase rubs out taps,** though a new tap may replace one. That's proved of dragging a tool,
  but not of the press that starts the drag, except with Drop and Jar.
- **A drop multiplies one cell by the whole number, and the ledger gains just those factors.** No
  other cell changes, nor any sieve, tap or jar. Dragging the tool changes none of them.
- **A drop is made whole or not at all.** It's made just when a number is chosen, the touch is on a
  cell that's no sieve or wall, and the cell wouldn't get too many of any prime. The most is the
  highest power that can be poured, such as 2^19 or 5^8. A refusal changes nothing.
- **Standing or removing a jar changes no number,** and no cell but those of its walls. A jar stands
  at a column just when it fits in the tank and shares no column with another. A refusal changes
  nothing, and no other tool adds or removes a jar.
- **A link opens as exactly the tank that was shared:** every cell's number, the sieves, the taps
  with just what they have left, the jars and the question. It starts unsolved, with its taps as
  they were, or shut if it's a puzzle. That's proved of a tank that passes the page's check of the
  limits under "Jars and links". That every tank you can make passes, drops and all, is only tested.
- **A link that's cut short after its `#` is refused,** and so is one with a single character there
  changed to any other ASCII one. If nothing is left after the `#`, the page opens with no warning,
  as it does without a link.
- **Whatever follows the address's `#` is either refused, or gives a tank whose ledger matches its
  cells,** and of which all the rules above hold. It has at most 12 taps, its jars are apart, and if
  it's a puzzle it has a jar. Reading it always ends, and can't panic unless the stack runs out.

The proofs cover the tank, its tools and its links. They don't cover how the page takes in touches
and keys, what it draws, or anything that's worked out in floating point. Apart from those of
settling and of reading a link, they don't rule out a panic, which is an error that stops an action.
These are only tested:

- The tank's list has exactly the primes below 100.
- The order of a step's trades, which is compared with a plain model in ordinary numbers.
- Which cells and taps a stroke covers. It leaves no gap in its sieve or wall, at any angle, upright
  too, and Erase takes a tap from anywhere on its funnel.
- Which cell a drop lands in, that a press makes just one, and the words of a refusal. Drop ends the
  tour, can be brought back, and does nothing in a puzzle or while the tank turns.
- Where a new tap hangs, what it pours, and which taps it replaces.
- The page uses the number that's in its field, and shows the number of the cell that's touched.
- The keys do what the mouse does. Which buttons and keys end the tour.
- A tank that's brought back is as it was left, cell for cell, and paused or running as it was.
  A touch takes its place just when it changes something.
- Where a number's commas go, and how many digits the ledger says that the product has.
- The reading card words a cell's next trade correctly, or else the reason that it has none.
- Each scene comes to rest within 10,000 steps, and the sorting scenes sort. Each puzzle can be
  solved but doesn't solve itself, and is solved once every jar has 150 cells of its own number.
- Which jar a touch removes, where it stands one and for what number, and that a tank with a jar
  isn't turned.
- Any tank that the scenes and the tools make can be shared, and a link that breaks one of the limits
  under "Jars and links" is refused.
- The page shares the tank that it shows, and opens, restarts and brings back the link's own tank.
  Two that are opened from one link go the same way. Share keeps a typed question as it says below.
- "How it works" and Share open at their titles, and the rest of the help can be scrolled to.
- "Solved!" is in sight with the tank, hides no jar, and doesn't move the tank.
- Every tool's name fits its button, in windows from 320 pixels wide.
- A built-in puzzle's link is under 2,000 characters. The fullest tank's is about 345,000, and opens
  in Chromium. No other browser has been tried.
- A prime's powers have its hue and differ from each other, and where the card breaks a number.
- The picture and the page's text show what's in the tank. Those tests run the shaders on a software
  GPU, and look at the pixels. The page hasn't been tried on a real GPU.

## Choices that the brief left open

- Cells are hexagons that stand in columns. So of any two neighbors one is the upper, heaps slope at
  30° as sand does, and a sieve has no corners to leak through.
- The tank knows the 25 primes below 100. You can pour any number from 2 to 1,000,000 that's made of
  them, and others are refused. Commas may only part the thousands, so "1,5" is refused too. What
  gathers in a cell can be far larger, and is read out in full.
- Pouring and taps fill only clear water. They, drops and scooping are what change the product,
  apart from starting a scene afresh.
- A sieve that's drawn over a number holds the factors that it doesn't pass, until it's erased. One
  that passes all 25 primes is just water. Where strokes cross, the later one replaces the earlier,
  so a sieve that's drawn across a wall makes a way through it.
- A cell's next trade is with the cell straight below if they can trade, or else with its lower left
  neighbor ("Sliding left, …"), or else with its lower right. Only a cell that can trade with none
  of the three is said to be held up, on the floor, or to have nothing to trade.
- The reading card speaks of the cells as they stand. Lower cells move first in a step, and a cell
  may try its sides in either order or before the cell below, so the step may make another trade.
- There can be 12 taps, and a 13th replaces the oldest. A new tap also replaces any that's less than
  four cells from it, and never hangs in the top five rows. They stay put when the tank turns over.
- A puzzle's jar may hold other numbers beside its own, and a solved puzzle stays solved.
- "Solved!" and "Next puzzle" are just below the tank on an upright phone. In other small windows
  they're at its right, and may cover some of it above the jars. In a wide window they're in the
  panel. "Next puzzle" scrolls the page to show the new question and the tank.
- A power of a prime has that prime's hue, and is told from its other powers by being darker or paler.
- A long number on the reading card breaks only after a comma.

## The tour, and bringing a tank back

- Choosing a speed, "Label the strata" and just moving the mouse are ways to watch the tour, and
  leave it on. Any other control ends it, as do touching the tank, choosing or typing a number,
  choosing a sieve's primes, and moving the tool by the arrow keys.
- A tank that's brought back is just as it was left, and paused or running as it was, whatever
  replaced it.
- Using a tool is work on a tank only if it changes a number, sieve, wall, tap or jar. A touch that
  changes nothing never costs the tank that was set aside, though it ends the tour, and a refusal
  gives its reason. Replacing a tap with one that's just the same changes nothing.
- Starting the tour counts as leaving a tank, so what comes back is the tank as it stood before that
  press. If it's one of the tour's scenes, the tour plays with a copy, which is kept in its place
  only if a tool then changes it.

## Drops

- Each press makes one drop, in the cell where it began, however long it's held or far it's dragged.
- A drop is made whole or not at all. It's refused, with the reason, on a sieve or a wall, outside
  the tank, with no number chosen, or if the cell would have too many of a prime. The most is the
  highest power that can be poured, such as 2^19, 5^8 or 97^3, so that any tank can be shared. That
  limit is on each prime, so a cell can go far past 1,000,000.
- Drop is unavailable in a puzzle, and does nothing while the tank turns.

## Jars and links

- A jar is 17 columns wide with its walls, which rise to row 46 and replace any sieves. One that
  would stick out of the tank, or share a column with another, is refused with the reason.
- Touching between a jar's walls with the Jar tool removes it and its walls. A sieve that was drawn
  over a wall since then stays. Erase rubs out a jar's walls, but not the jar.
- A tank with a jar isn't turned over, even by the tour. Outside a puzzle, a jar only shows its
  progress, and in one the Jar tool is unavailable.
- Share ends the tour, and time stands still while its dialog is open. It's unavailable while the
  tank turns. The link isn't put in the address, so it stays out of the browser's history.
- A question has up to 200 characters, counted as a reader would, so an emoji or a letter with its
  accents is one. A longer one isn't cut: there's no link until it has been shortened.
- A typed question is kept when Share is closed, until a tank is opened, started again or brought
  back. Turning the tank over or draining a puzzle keeps it. It doesn't change the text above the
  tank, and "As a puzzle" has to be ticked afresh.
- A link opens paused, as "Shared tank", and a puzzle opens running with its taps shut. So they do
  after "Start again", or when they're chosen from the list. A link made from a puzzle is a puzzle.
- Everyone who takes the same steps from a link sees the same tank. Time at rest doesn't count.
- Share warns of a puzzle whose jars are already full.
- "Shared tank" gives the last link that was opened or brought back, even after another scene has
  been chosen. So does a reload, while that link is still in the address.
- Anything after the address's `#` that isn't a whole, unchanged link is refused as damaged. The tank
  stays, and the last good link goes back in the address. Also refused is a link with something that
  the page couldn't have made:
  - over 12 taps, or one that's dry, in the top five rows, so near another as to replace it, or
    larger than any scene's, which is 2,400 pours;
  - a tap or a jar for a number that can't be poured, or a cell with more of a prime than any such
    number has, as with 2^20;
  - jars that stick out or share a column, a puzzle with no jar, or a question that's too long.

## The code

It's written in Stet, in site/src. The tank is simulated on the CPU, and drawn on the GPU.

| Folder | What's in it |
|-|-|
| rules | Numbers, the honeycomb and the tank, with their proofs. Start with number.stet and tank.stet. |
| world | Taps, jars, tools and links, with their proofs, and scenes and puzzles. They have no page or GPU. |
| picture | The shaders. picture.stet puts them together. |
| page | The page's state and its views. app.stet, beside these folders, lays them out. |

saved/ records what a link holds, so the compiler stops a change to those types that would break
links that have been handed out.

The page uses Stet's look, icons, dialog, toasts, tooltips and shortcuts. It leaves out
extra/data_table, since the ledger is one product and the hundred chart is a grid of buttons. It
leaves out extra/zoomable and extra/gestures, since a drag has to draw, and the lens does the
magnifying. It leaves out extra/undo, since just one tank is set aside.
