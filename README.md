# Reading the Log

A game for the terminal. A village carpenter needs six clear door panels and can afford one beech
log. Study its bark and ends, guess where the old branches lie, and choose the angle for the saw.

    stet build
    tmp/main            # a random log
    tmp/main --log 1    # the same log every time

It needs 80 by 24 cells, and looks best on a larger terminal with 24-bit color.

## Playing
A scar heals round, and is stretched around the trunk as that thickens. So one that's twice as tall
on the screen as it's wide has a knot that reaches halfway from the pith to the bark. Chalk it with a
5.

Each branch leaves one clue: its scar, or its knot in an end if it has no scar. To survey the log:
1. Press `]` to go to the next clue, and chalk its reach with a digit. An end tells you its knot's.
2. On a scar, zoom in twice or more. A dotted oval shows the scar that your guess would make. Nudge the
   guess with `,` and `.` until the oval lies on the rim.
3. When the top line says that every clue is chalked, or sooner if you dare, go to the saw. It charts
   the panels that your chalk forecasts at every angle, and sketches the boards at this one. Six or
   more are underlined.
4. Saw in the middle of the widest run of underlined angles. A run can go on from 175° to 0°. You get
   one cut.

The outside can't tell everything, so even true chalk can be out. After a perfect survey, about one
underlined angle in twelve loses, a count can be out by three (or very rarely four), and a few logs
underline none.

| Key | Page | Keys there |
|-|-|-|
| `b` | The bark | ←→ along, ↑↓ around, `+` `-` zoom |
| `e` | The ends, with rings, knots and bulges | Arrows move, `+` `-` zoom |
| `s` | The saw | ←→ turn the log, Enter asks to saw it, and `y` then saws it |
| `o` | The boards, after the cut | Arrows scroll, `+` `-` zoom, `f` shows the other faces |
| `g` | The tree's growth, after the cut | ←→ years, ↑↓ around, Space replays |

On the bark and the ends, `]` and `[` go to the next clue and the one before. `1` to `9` chalk a reach
in tenths, `0` chalks ten, `.` and `,` raise and lower it by 0.2, and `x` or Backspace rubs it out. Only
a clue takes chalk on an end.

On any page, `u` undoes your last change to the chalk, and takes you to where you made it. Further
presses go on back to the start of the round. There's no redo, and the cut is final: `u` takes back
neither it nor the chalk before it. So the saw asks first, and any key but `y` or Enter calls it off.

Tab turns the page, `hjkl` work as arrows, `?` explains the scars and `q` quits. After the cut, the
bark tells you what each scar hid, the saw charts what your chalk forecast above what each angle
would really have given, and `n` brings the next log.

On the boards, each knot has its branch's letter, and one that's too small or faint to see is marked
`●`. Look for the same letter in the tree's growth to find the branch that made it.

The game measures to the millimeter: it rounds each knot's place to the nearest one, and the log's
radius down. That can give you a panel that really cuts up to 0.7 mm into a knot, or cost you one
that would have fitted with about a millimeter to spare. It decides about one cut in 120. Log 6 wins
at 40° only by rounding, and log 12 loses at 5° only by it.

## What's proved
The boards:
- Every panel that's counted is 60 by 30 cm, lies wholly inside the log and overlaps no other. The
  eight boards are 28 mm thick and 4 mm apart.
- No branch passes through a panel, at any depth in its board.
- Every knot in a board is a piece of one of the tree's branches, and every piece that reaches into a
  board is one of its knots.
- No layout fits more panels on a board, if they run along the grain and sit on whole millimeters.

The log:
- Every branch leaves a scar in the bark or a knot in an end. Every scar and end knot comes from a
  branch, and names the right one.
- There's exactly one clue for each branch. That the clue is at its branch's scar or knot, and that
  clues are numbered from the butt and then by bearing, are only tested.
- The boards, and the panels that each angle would have given, come from the tree that you studied.
- A round starts uncut, and only the cut opens the log. After that, neither the boards nor your
  marks can change.
- A yes to the saw's question cuts the log at the angle that it asked about. Any other answer, or a
  yes with no question, leaves it uncut. That only `y` is a yes, and that no other key cuts, are only
  tested.

The chalk:
- Chalking, nudging or rubbing out one clue never changes another's mark, and no clue has two. The
  count reaches its total just when every clue has one. Finding the clue at the pointer is only tested.
- The saw's forecast depends only on the trunk's shape and your marks. A mark on a clue takes that
  clue's place and thickness. That the thickness comes from a scar's width alone is only tested.
- The forecast's count at every angle is always for the chalk as it now stands. How near it comes to
  the real cut is only tested.
- Chalking, nudging or rubbing out is one step to undo if it changes a mark, and none if it doesn't.
  Only those and undoing can change a mark, and only undoing or the cut takes a step away.
- Undoing takes back the latest step, and leaves the earlier ones in order. The marks, the count and the
  forecast at every angle are then as they were before it. With no step, as at the start of a round
  or after the cut, it changes nothing.

The proofs stop in three places:
- **Measuring.** What's proved of the boards holds for the knots and the log's radius as the game has
  rounded them, so a panel can really cut 0.7 mm into a knot. Where a knot ends up when the log is
  turned to the saw is only tested, and so are a scar's size and reach.
- **The screen.** Nothing is proved about what's drawn, or about the keys.
- **Finishing.** The proofs don't rule out a crash, or a search for a log that never ends.

## What's checked as it runs
- Each year's piece of a branch has to join the one before.
- The game grows trees until it has a fair one. Every branch has to reach into the log. Of the 36
  angles, three in a row have to make six doors, and no more than eight may. It's proved that the log
  in play meets that rule about angles. That the game finds such a tree is only tested.

## What's only tested
The tests of pictures use generated logs. "In any colors" means 24-bit, 256, 16 or none.
- A knot carries on into the next board in the same place.
- A scar shows when you point at it, at every zoom and in any colors, however near it is to an end.
  That holds on terminals from 80 by 24 to 109 by 29.
- Each end knot that's a branch's only clue shows on an 80 by 24 terminal at every zoom, in any colors.
- At the closest zoom on a tall terminal, a scar's shape gives its branch's reach to within a tenth,
  in any colors. On 24 rows, the oldest scars are too tall to see whole at that zoom.
- Every knot that a board holds shows there, as solid wood or as a mark, with its letter by it. That
  holds at every zoom, on both faces and in any colors, on terminals from 80 by 24 to 149 by 43.
- Grain never has a knot's dark color or dense characters, and no knot, mark or letter is inside a
  panel's outline.
- Each panel is outlined where it was counted, and the saw's sketches and chart match the boards.
- A branch has the same letter on just the boards that hold its wood, on its scar, and in the
  replay's last year from any side. At the first zoom, writing stands out from the picture behind it.
- While the boards unroll, the count of doors adds up their panels from board 1 down.
- `]` and `[` visit every clue once before they repeat.
- `u` goes to the step's page and pointer, and leaves the zooms and the saw's angle. With no step, it
  says so until the next key.
- On log 1, a chalk oval has the size that your guess gives it, lies on the rim when that's right, and
  stands out from it in any colors.
- The chart shows each of the sketch's counts, and picks out the current angle and the winning ones in
  any colors. Each panel in the sketch is whole, with both its brackets.
- However the bark is chalked, both arrows show, and each mark or letter that's shown is whole, clear of
  the others and within two rows of its place. Only a mark on bare bark, away from the pointer, is ever
  left out for lack of room. That holds on terminals from 80 by 24 to 109 by 29.
- The pointers stay on the screen, and any reach that an end tells can be chalked.
- Before the cut, the pages look the same if the branches under the bark are taken away.
- Reading every scar to a whole tenth wins at least 36 of the first 40 logs. A full survey, with each
  scar right to 0.2, wins at least 190 of the first 200. Sawing in the middle of the widest underlined
  run wins at least 195. The forecast's limits above are tested on the same 200 logs.
- How trees grow, the keys, and adding up the panels to see if you've won.
