# Sediment of Prime Factors

This is a web page for a math class, on which factors behave like sand. Each cell of a tank holds a
whole number, and clear water is 1. When two cells meet, they trade: the upper keeps their greatest
common divisor and the lower takes their least common multiple, so 12 over 18 becomes 6 over 36.
Spare factors sink and slide into heaps, and each stratum comes to rest on its own multiples.

Students pour numbers, part their factors with sieves, and read what has gathered. There are
ready-made tanks to watch and four puzzles to solve, and a teacher can share any tank as a link.

## Try it

Run `stet run` in this folder, and open http://127.0.0.1:8080 in a browser that has WebGPU. Then
take 12 apart:

1. Choose **Empty tank** from the list at the top, and press **Pause**.
2. Choose **Pour**, press **12** in the chart, and click near the top of the tank. A few cells now
   hold 12. The ledger, which is under the tank, shows all the cells multiplied together.
3. Choose **Sieve**, which passes only 2 to begin with. Drag a line across the middle of the tank,
   from one side to the other.
4. Press **Play**, and wait until nothing moves.
5. Choose **Read**, and touch what has gathered. The cells on top of the sieve hold 3, and those on
   the floor hold 4. The ledger hasn't changed, since no factor was made or lost.

## What is proved, and what is only tested

The arithmetic of the tank, its tools and its links is proved, and `stet prove` checks those proofs.
They hold for every state that the tank can be in, and whatever order its cells meet in. Apart from
those of settling and of reading a link, they don't rule out a panic, which is an error that stops
an action.

How the page takes in touches and keys, what it draws and says, and anything that's worked out in
floating point are only tested, by `stet test`. Some of those tests run in Chromium, and look at the
pixels that a software GPU draws. No other browser and no real GPU has been tried.

Each rule below is listed as proved or as only tested.

## The rules

### Cells and trades

Cells are hexagons that stand in columns. So of any two neighbors one is the upper, heaps slope at
30° as sand does, and a sieve has no corners to leak through. You can pause the tank, slow it down,
step it or turn it over.

Proved:

- A trade gives the greatest common divisor and the least common multiple, in ordinary arithmetic
  and for numbers of any size. Two equal numbers never change each other.
- A step is made of those trades alone, one after another, each between a cell and a lower neighbor.
- Factors only go down. No trading leaves more of a prime above any level than there was.
- The ledger's count of each prime always matches the cells. Until a tank is started afresh, only
  pouring, taps, drops and scooping change a count, so settling and turning over keep the product.
- The tank stops just when it has settled, which is when no cell has more of a prime than a lower
  neighbor does, unless a sieve is in the way. Left alone, any tank does settle, with its taps open
  or shut. The proof doesn't say how soon.

Only tested:

- The tank knows exactly the 25 primes below 100.
- A step's trades come in the same order as in a plain model in ordinary numbers.
- Each ready-made tank comes to rest within 10,000 steps, and those that sort do sort.

### Pouring, scooping and sieves

Proved:

- A typed number is accepted just when it's from 2 to 1,000,000, is made of the tank's primes, and
  has commas only where the page would write them, if at all. So "1,5" is refused. Its factors then
  multiply out to it, and no two lists of factors give the same number.
- Pour fills only clear water, and Scoop takes numbers out. Sieve draws a sieve for just the chosen
  primes, Wall draws one that passes none, and Erase rubs out both, and none of those three changes
  a number. Each tool changes only the cells that its stroke covers, and Tap and Read change none.
- Where strokes cross, the later replaces the earlier, so a sieve that's drawn across a wall makes a
  way through it. A sieve for all 25 primes is just water.
- A sieve lets its own primes trade as usual, and the rest stay put. So one that's drawn over a
  number holds the other factors until it's erased. If sieves shut a region of any shape to some
  prime, no trading changes how many of that prime are inside.

Only tested:

- The tools use the number that's in the page's field.
- A stroke covers the cells along it, and leaves no gap in its sieve or wall at any angle.
- Without a mouse, you can Tab to the tank. The arrow keys move the tool, faster with Shift, and
  holding Space or Enter does what the mouse's button does.

Known limit: on a phone, a finger can miss a single cell, and pinching doesn't zoom the tank.

### Drops

Proved:

- A drop multiplies one cell by the whole number, so 5 dropped into 6 gives 30, and the ledger gains
  just those factors. No other cell changes, nor any sieve, tap or jar, even if the tool is dragged.
- A drop is made whole or not at all. It's refused, and changes nothing, just when no number is
  chosen, the touch is outside the tank or on a sieve or a wall, or the cell would have too many of
  a prime. The most is the highest power that can be poured, such as 2^19, 5^8 or 97^3, so that any
  tank can be shared. That limit is on each prime, so a cell can go far past 1,000,000.

Only tested:

- Each press makes one drop, in the cell where it began, however long it's held.
- A refusal gives its reason, and nothing is dropped while the tank turns.

### Taps

A tap pours a number for you.

Proved:

- The tank gains just what its taps lose, and gains nothing while they're shut. After a step's
  trades, each clear cell that has an open tap with something left gets that tap's next number, and
  no other cell changes. A tap starts with a batch of each of its numbers in turn.
- Taps stay put when the tank turns over.
- Only Erase rubs out taps, though a new tap may replace one. That's proved of dragging a tool, but
  not of the press that starts the drag, except with Drop and Jar.

Only tested:

- A new tap pours the chosen number and hangs where you touch, but never in the top five rows. It
  replaces any that's less than four cells from it. There can be 12, and a 13th replaces the oldest.
- Erase takes a tap from anywhere on its funnel.

Known limits: a tap exactly four cells from another may not replace it. Neighboring taps' long
numbers can overlap, and a blocked tap doesn't say so.

### Reading a cell

Touch any cell, and a card gives its number, its factors and its next trade. Read adds a lens. The
card speaks of the cells as they stand. A step may make another trade, since lower cells move first
and a cell may try its lower neighbors in another order.

Proved:

- A number is written in full with the right digits, however long it is. The lens works out the
  right value too, or gives up just when that has over six digits.
- A cell has a next trade just when it has one to make with a lower neighbor, so none has one in a
  settled tank. It's the trade that the two would make if they met now, sieves and all. It's with
  the cell straight below if they can trade, or else with the lower left, or else the lower right.

Only tested:

- The card is that of the cell that's touched, and words its trade correctly, as in "Sliding left,
  …". Only a cell with no trade is said to be held up, on the floor, or to have nothing to trade.
- Commas part the thousands, and a long number on the card breaks only after one.
- The picture and the page's text show what's in the tank, and the ledger says how many digits the
  product has. A cell is tinted by its factors, and has a bead with a slice of color for each. A
  prime's powers have its hue, and are told apart by being darker or paler.

### Jars and puzzles

A jar stands on the floor, to be filled with a number of your choosing. In a puzzle, you fill the
jars by drawing sieves.

Proved:

- A jar is 17 columns wide with its walls, which rise to row 46 and replace any sieves. It stands
  just when it fits in the tank and shares no column with another, and a refusal changes nothing.
- Removing a jar removes its walls, but leaves a sieve that was drawn over one. Neither standing nor
  removing a jar changes a number, or any cell but those of its walls.
- Only the Jar tool adds or removes a jar, so Erase rubs out a jar's walls but not the jar.

Only tested:

- A touch between a jar's walls removes it. Any other stands one at that column for the chosen
  number, or is refused with the reason.
- A tank with a jar isn't turned over, even by the tour.
- A puzzle is solved once every jar has 150 cells of its own number, whatever else is in it, and
  then stays solved. Outside a puzzle, a jar only shows its progress.
- Pour, Drop, Tap and Jar are unavailable in a puzzle.
- Each ready-made puzzle can be solved, but doesn't solve itself.

### Sharing a link

A link holds the whole tank, with a question of your own, and can be a puzzle if the tank has a jar.
Nothing is sent to a server or stored on the computer, so only the link in the address outlasts a
reload.

Proved:

- A link opens as exactly the tank that was shared, if that's within the limits below. It has every
  cell's number, the sieves, the taps with just what they have left, the jars and the question. It
  starts unsolved, with its taps as they were, or shut if it's a puzzle.
- A link that's cut short after its `#` is refused, and so is one with a single character there
  changed to any other ASCII one.
- Whatever follows the `#` is either refused, or gives a tank that keeps all the proved rules. It
  has at most 12 taps, its jars are apart, and if it's a puzzle it has a jar. Reading it always
  ends, and can't panic unless the stack runs out.

Only tested:

- Any tank that the scenes and the tools make is within the limits, and a link is refused as damaged
  if it has something that the page couldn't have made:
  - too many taps, or a tap or a jar where the rules above wouldn't let it be put;
  - a tap that's dry, or larger than any scene's, which is 2,400 pours;
  - a tap or a jar for a number that can't be poured, or a cell that's past the limit on drops;
  - a puzzle with no jar, or a question that's too long.
- When a link is refused, the tank stays, and the last good link goes back in the address. With
  nothing at all after the `#`, the page opens with no warning, as it does without a link.
- Share gives the tank that the page shows, and time stands still while its dialog is open. It's
  unavailable while the tank turns. It doesn't put the link in the address, so that stays out of the
  browser's history. It warns of a puzzle whose jars are already full.
- A question has up to 200 characters, counted as a reader would, so an emoji or a letter with its
  accents is one. A longer one isn't cut, and there's no link until it has been shortened.
- A typed question is kept when Share is closed, until a tank is opened, started again or brought
  back. Turning the tank over or draining a puzzle keeps it. It doesn't change the text above the
  tank, and "As a puzzle" has to be ticked afresh. A link made from a puzzle is a puzzle.
- A link opens paused, as "Shared tank", and a puzzle's opens running. "Start again" and the list
  of scenes open the link's own tank in the same way.
- "Shared tank" gives the last link that was opened or brought back, even after another scene has
  been chosen. So does a reload, while that link is still in the address.
- Everyone who takes the same steps from a link sees the same tank. Time at rest doesn't count.
- A ready-made puzzle's link is under 2,000 characters. The fullest tank's is about 345,000, and
  opens in Chromium.

Known limits: a puzzle that's shared with full jars is solved only if they're still full after a
step, whatever Share says. After Back takes the link out of the address, a reload gives Springs.

### The tour, and bringing a tank back

Only tested:

- Left alone, the page tours the tanks. Choosing a speed, "Label the strata" and just moving the
  mouse leave the tour on. Any other control ends it, as do touching the tank, choosing or typing a
  number, choosing a sieve's primes, and moving the tool by the arrow keys.
- If you leave a tank that you've worked on, you can bring it back. Only the last such tank is kept.
  It comes back cell for cell, and paused or running as it was, whatever replaced it.
- Using a tool is work only if it changes a number, sieve, wall, tap or jar, so a touch that changes
  nothing never costs the tank that was set aside. Replacing a tap with one that's just the same
  changes nothing.
- Starting the tour counts as leaving a tank, so what comes back is the tank as it stood before that
  press. If it's one of the tour's scenes, the tour plays with a copy, which is kept in its place
  only if a tool then changes it.

### Small windows

Only tested:

- Every tool's name fits its button, in windows from 320 pixels wide.
- "How it works" and Share open at their titles, and the rest of the help can be scrolled to.
- "Solved!" and "Next puzzle" are in sight with the tank, hide no jar, and don't move the tank.
  They're just below it on an upright phone. In other small windows they're at its right, and may
  cover some of it above the jars. In a wide window they're in the panel.
- "Next puzzle" scrolls the page to show the new question and the tank.

## The code

It's written in Stet, in site/src. The tank is simulated on the CPU, and drawn on the GPU. A test is
in the .tests file that's named for its subject.

| Folder | What's in it |
|-|-|
| rules | Numbers, the honeycomb and the tank, with their proofs. Start with number.stet and tank.stet. |
| world | Taps, jars, tools and links, with their proofs, and scenes and puzzles. They have no page or GPU. |
| picture | The shaders. picture.stet puts them together. |
| page | The page's state and its views. Start with commands.stet and session.stet. app.stet, beside these folders, lays out the views. |
| helpers | What the tests share, for making tanks, working the page and looking at its picture. |

saved/ records what a link holds, so the compiler stops a change to those types that would break
links that have been handed out.

The page uses Stet's look, icons, dialog, toasts, tooltips and shortcuts. It leaves out
extra/data_table, since the ledger is one product and the hundred chart is a grid of buttons. It
leaves out extra/zoomable and extra/gestures, since a drag has to draw, and the lens does the
magnifying. It leaves out extra/undo, since just one tank is set aside.
