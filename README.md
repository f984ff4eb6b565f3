# Reading the Log

This is a game for the terminal. A village carpenter needs six door panels with no knots in them, and
can afford one beech log. Every knot is an old branch that the tree has grown over. You study the log's
bark and ends, chalk your guesses about those branches, and choose the angle for the saw. You win if the
boards hold six clear panels.

It needs a terminal of at least 80 by 24, and looks best on a larger one with 24-bit color. The chalk
oval needs a font with Braille.

## Reading a log
The **butt** is the log's lower end, which stood on the stump, and the other end is its top. The
**pith** is the center of the rings, where every branch begins. A branch's **reach** is how far its knot
runs from the pith toward the bark, in tenths of the way.

Each branch leaves one **clue**, which is its scar in the bark, or its knot in an end if it has no scar.
A scar heals round, and is then stretched as the trunk thickens. So a round scar has a reach of 10, and
one that's twice as tall on the screen as it's wide has a reach of 5. An end tells you its knot's reach.

The log is 180 cm long. The saw slices it into eight parallel boards, and you turn it first in steps of
5°. A branch that lies along the cuts spoils a board or two, and one that crosses them spoils four. A
panel is 60 by 30 cm, and a knot spoils it even if that's hidden inside the board.

## A round on log 1
Build the game and start it. Without `--log`, you get a random log.

    stet build
    tmp/main --log 1

Then type each row's keys. The line above the list of keys tells you where you are.

| Type | To | The line then says |
|-|-|-|
| Enter | Close the help. | `90 cm, 0°: smooth bark.` |
| `[[[[` | Go back four clues, to clue 6. | `55 cm, 341°: an oval scar, stretched by many years of growth.` |
| `5++,,` | Chalk a 5, zoom in to see the oval that this guess would make, and nudge it to 4.6, where it lies on the scar's rim. | The same. |
| `]1]1]4]0]5]7]2]4]3]2]4]3]` | Chalk the next twelve scars by eye, with `0` for ten, and go on to the last clue. | `The top, 126°, reach 2: a knot. A branch passes through this end.` |
| `2]3]4]0]2]0` | Chalk that knot and the first five scars, which makes 19 of 19. | `53 cm, 230°: a live branch, lopped at the felling. It reaches the bark.` |
| `s` | Go to the saw. Its chart forecasts the panels at every angle, and underlines six or more. | `Saw at 0°: about 5 panels. Even true chalk can be out. You need six.` |
| `llllllll` | Turn the log to the middle of the widest underlined run, which is from 5° to 70°. | `Saw at 40°: about 8 panels. Even true chalk can be out. You need six.` |
| Enter | Ask to saw it. | `Saw at 40°? Press y to saw it, once and for all.` |
| `y`, then Space | Saw it, and skip to the verdict. | `The kitchen gets its doors, and no sawyer could have done better.` |

That cut gives seven panels, and not the eight that were forecast, because the outside can't tell
everything. Over 5,000 perfect surveys, about one underlined angle in eleven lost, a count could be out
by three (or very rarely four), and a few logs underlined none. So the middle of the widest run is the
safest place to saw. A run can go on from 175° to 0°.

After the cut, the bark tells you what each scar hid, and the saw charts what each angle would really
have given. On the boards, each knot has its branch's letter, and one that's too small or faint to see
is marked `●`. Look for the same letter in the replay of the tree's growth.

## The keys
| Key | Page | Keys there |
|-|-|-|
| `b` | The bark | ← and → move along it, and Home and End go to the butt and the top. ↑ and ↓ roll it, and Page Up and Page Down roll it by 90°. |
| `e` | The ends | The arrows move the pointer, and Home and End go to the butt and the top. |
| `s` | The saw | The arrows turn the log by 5°, and Page Up and Page Down by 45°. Enter asks to saw it, and `y` then does. Any other key, such as Esc, calls it off. |
| `o` | The boards, after the cut | Space skips the unrolling. The arrows, Page Up and Page Down scroll, and `f` shows the other faces. |
| `g` | The growth, after the cut | ← and → change the year, ↑ and ↓ go around the tree, and Space replays it. |

- Tab turns the page, and `h`, `j`, `k` and `l` work as arrows. On the bark, the ends and the boards, `+`
  or `=` zooms in, and `-` or `_` zooms out.
- On the bark and the ends, `]` and `[` go to the next clue and the one before. A digit chalks a reach,
  `.` and `,` raise and lower it by 0.2, and `x`, Backspace or Ctrl-H rubs it out. Bare bark takes
  chalk too, but on an end only a clue does. A chalked scar shows its oval at the two closest zooms.
- On any page, `u` undoes your last change to the chalk, and takes you to where you made it. You can go
  back to the start of the round, but there's no redo. Once the log is sawn, nothing can be undone.
- `n` brings the next log after the cut, and `q` quits. `?` opens the help, and Enter, Esc, Space or `?`
  closes it.

## What's proved
- **The panels.** Every panel that's counted is full size, lies wholly inside the log, overlaps no other
  and has no branch through it at any depth. No layout fits more, if they run along the grain and sit on
  whole millimeters. The boards are 28 mm thick and 4 mm apart.
- **The knots.** A board's knots are just the pieces of the tree's branches that reach into it. The
  boards, and the panels that each angle would have given, come from the tree that you studied.
- **The clues.** Every branch leaves a scar or a knot in an end, and has exactly one clue. Every scar and
  end knot comes from a branch, and names the right one.
- **The cut.** A round starts uncut, and only the cut opens the log. After that, neither the boards nor
  your marks can change. A yes to the saw's question cuts at the angle that it asked about, and any other
  answer, or a yes with no question, leaves the log uncut.
- **The chalk.** Changing one clue's mark never changes another's, and no clue has two. The count of
  chalked clues reaches its total just when each has one.
- **The forecast.** It depends only on the trunk's shape and your marks, and its counts are always for the
  chalk as it now stands. A mark on a clue takes that clue's place and thickness.
- **Undo.** Only chalking, nudging, rubbing out and undoing change a mark. Each of the first three is one
  step if it changes one, and otherwise none. Undoing takes back just the latest step, and restores the
  marks, the count and the forecast. With no step, it changes nothing. Only it or the cut removes a step.

The proofs stop in three places.
- **Measuring.** They hold for the log as the game measures it, with each knot's place rounded to the
  nearest millimeter and the radius rounded down. So a panel can really cut 0.7 mm into a knot, and you can
  lose one that had about a millimeter to spare. That decides about one cut in 120. Log 6 wins at 40° only
  by rounding, and log 12 loses at 5° only by it.
- **The screen.** Nothing is proved about what's drawn, or about the keys.
- **Finishing.** The proofs don't rule out a crash, or a search for a log that never ends.

Two rules are checked as the game runs. Each year's piece of a branch has to join the one before. And the
game grows trees until one is fair: every branch reaches into the log, and of the 36 angles, three in a row
make six doors and no more than eight do. It's proved that the log in play meets that rule about angles.

## What's only tested
Most of these tests use generated logs. "In any colors" means 24-bit, 256, 16 or none.
- **The log.** Tests cover how trees grow, that a fair one is found, and a scar's size and reach. They check
  where a knot ends up when the log is turned, that it carries on into the next board, and who has won.
- **The clues.** Each is at its branch's scar or knot, is found at the pointer, and is numbered from the
  butt and then by bearing. Its thickness comes from a scar's width alone, and any reach that an end tells
  can be chalked. Before the cut, the pages look the same with the hidden branches taken away.
- **The keys.** Only `y` is a yes, and no other key cuts. `]` and `[` visit every clue once before they
  repeat, the pointers stay on the screen, and `u` returns to its step's place or says that there's none.
- **Seeing a clue.** In any colors and at every zoom, a scar shows when you point at it, however near it is
  to an end (on terminals from 80 by 24 to 109 by 29), and so does an end's clue (on 80 by 24). At the
  closest zoom, a scar's shape gives its reach to within a tenth. That takes a tall terminal, since on 24
  rows the oldest scars don't fit at that zoom.
- **Seeing the chalk.** From 80 by 24 to 109 by 29, both arrows show, and each mark or letter that's shown
  is whole, clear of the others and within two rows of its place. Only a mark on bare bark, away from the
  pointer, is ever left out. On log 1, an oval has its guess's size, lies on the rim when that's right, and
  stands out in any colors.
- **The saw.** The sketches and the chart match the boards, and each sketched panel is whole. The chart
  picks out the current angle and the winning ones in any colors.
- **The forecast's accuracy.** Reading every scar to a whole tenth wins at least 36 of the first 40 logs.
  With each scar right to 0.2, the highest count wins at least 190 of the first 200, and the middle of the
  widest run at least 195. The forecast's limits above are tested on those 200.
- **The boards.** Every knot that a board holds shows by its letter, at every zoom, on both faces and in any
  colors, from 80 by 24 to 149 by 43. Grain never looks like a knot. Each panel is outlined where it was
  counted, with no knot, mark or letter inside, and the doors are counted from board 1 down as they unroll.
- **The letters.** A branch has the same one on just the boards that hold its wood, on its scar, and in the
  replay's last year from any side. At the first zoom, writing stands out from the picture behind it.
