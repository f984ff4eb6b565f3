# Notes

## Rules that must always hold
1. Every knot that I find belongs to a branch that grew in this tree, and I can follow it from board
   to board. Its letter is on that same branch in the replay's last year, from whichever side I look.
2. Every branch leaves exactly one clue that I can see, on the bark or on an end. A scar shows when I
   point at it, wherever it is on the log.
3. A panel counts only if it's full size, free of knots and overlaps no other panel, and I'm never
   denied one that a board had room for.
4. If a board holds a knot, I can see it there, and no knot is shown inside a panel.
5. Every log that I'm given can make six doors, but only at a few angles.
6. I get one cut, and nothing shows me the inside of the log before it. Only a `y` that answers the
   saw's question makes it, and at the angle that the saw asked about.
7. `]` takes me to every clue once before it repeats.
8. The count reaches its total just when every clue has its own mark. Chalking one clue never changes
   another's.
9. Each number in my chart is the sketch's count at that angle. That forecast depends on my chalk as it
   now stands, the trunk's shape and the widths of the scars that I've chalked, and on nothing else.
10. `u` takes my steps back from the latest to the first, and skips none. Every mark, the count and the
    chart are then exactly as they were before that step.
11. On the bark, I can always see both arrows, and every mark that's shown reads as what I chalked.

## Other rules
The log:
- The slabs on each side of the boards are waste.
- A panel may touch a knot. Knots are round, a ball for each year's growth, so a panel's corner can go
  where one curves away.
- The next log has the next number, and log 0 follows the last. A number need give the same tree only
  within one version. Nothing is saved.

Chalk and undo:
- Chalk goes on a scar from within 45 mm of its middle, or about 10 mm of its rim. On an end, the
  pointer has to be on the knot's own wood. That's also when it's at a clue.
- A step is one key that changed the chalk. The digit that a mark already has isn't one, and nor is a
  nudge past 0.6 or 10. On bare bark, the same digit from beside a mark moves it, so that's a step.
- `u` puts the pointer where it was at that step, and moves neither the zooms, the saw's angle nor the
  other page's pointer. There's no limit to the steps.
- With no step to take back, "Nothing to undo." replaces the line above the keys until the next key,
  even one that does nothing.
- While the help is open, no key works but those that close it or quit.

The bark:
- A mark stays where it is unless it would touch another, or cover an arrow, the clue's name or the
  middle of the unchalked scar at the pointer. It then moves up to two rows, and between the arrows
  only as a last resort. The mark at the pointer chooses first, and then the clues'.
- A mark on bare bark that finds no room is left out of the picture until there is some. A terminal
  under 80 by 24 may leave out a clue's mark too.
- After the cut, a scar's letter takes its mark's place, on red if it had none, and moves by the same
  rule. It's three cells wide, so it may move where a single digit didn't.
- At the side of the picture, here or on an end, a mark moves a column inward to stay whole, until its
  middle is out of view. A ruler's number is left out where a mark would cover it or run into it.
- A thin scar at an end is drawn up to a cell farther in than it is, so that it shows. With 256 colors,
  faint scars are drawn darker than in 24-bit color.
- The bark shows behind the chalk oval's dots, before the cut and after it. In plain characters,
  they're dark on light where they're over a scar.

The ends:
- An end's clue has its middle where the knot is widest, but always inside the bark. Its mark shows on
  that end alone, and is separate from any on the bark beside it.
- The pointer's place among the clues is that end's distance and the pointer's bearing.
- An end gives the reach in whole tenths. Beside the pith it says "under 1", since the key 0 chalks ten.
- The rings bulge over any branch whose tip is near, even if that was sawn off with the rest of the tree.
- A knot gets a dot if it's under four cells across on the screen.

The saw:
- Its question replaces the line above the keys. Another Enter leaves it up, and any other key takes it
  away and does its usual work, even `?` or a capital `Y`.
- The forecast assumes a branch of average slope under each mark, and of average thickness where there's
  no scar. So the saw says "about" of every forecast, and that even true chalk can be out.
- A panel in the sketch takes only the columns that it wholly covers, so that a knot fits beside it.
- The chart gives numbers over 9 in full, on two lines by turns if they'd touch. If a log is sawn with
  no chalk, the chalk's row says so.

The boards and the replay:
- A knot that's inside a board, or only on its other face, is drawn as a shadow. One that's under the
  bark on a board's edge shows through the bark.
- A knot gets a mark, `●`, if what's in view of it fills under two cells of the sawn face. So one
  that's wholly under the bark always has a mark, as well as its true shape.
- A mark or a letter moves up to two cells to keep out of panels and off other writing. It stands on
  an outline only if there's no other room, and never on a corner. Knots don't share marks.
- In the replay, a branch that's never buried is lettered from its first year, where it leaves the
  trunk. The others are lettered once they're buried. No letter hides another.

Every picture:
- Both ends are drawn as if from the butt, and both faces of a board the same way up.
- With fewer than 256 colors, or NO_COLOR, pictures are drawn in plain characters, and the bark shows
  only its scars. A board's grain is then `-` and `=`, and only its knots have denser characters.
