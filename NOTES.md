# Notes

## Rules that must always hold
1. Every knot that I find belongs to a branch that grew in this tree, and I can follow it from board
   to board.
2. Every buried branch leaves a clue that I can see, on the bark or on an end.
3. A panel counts only if it's full size, free of knots and overlaps no other panel.
4. I'm never denied a panel that a board had room for.
5. Every log that I'm given can make six doors, but only at a few angles.
6. I get one cut, and nothing shows me the inside of the log before it.
7. Every letter on the boards is on that same branch in the replay's last year, from whichever side I
   look.
8. If a board holds a knot, I can see it there, and no knot is shown inside a panel.
9. `]` takes me to every clue once before it repeats, and there's exactly one clue for each branch.
10. The count reaches its total just when every clue has its own mark. Chalking one clue never changes
    another's.
11. Each number in my chart is the sketch's count at that angle, for the chalk as it now stands.
12. The forecast depends on my chalk, the trunk's shape and the widths of the scars that I've chalked,
    and nothing else.
13. After `u` takes a step back, every mark, the count and the chart are exactly as they were before
    that step.
14. Steps come back in the reverse of the order that I took them, and none is skipped.
15. Every scar shows when I point at it, wherever it is on the log.
16. The log is sawn only by a `y` that answers the saw's question, and at the angle that it asked about.
17. On the bark, I can always see both arrows, and every mark that's shown reads as what I chalked.

## Other rules
- The player is handed one log, and doesn't pick among several. A door takes one panel.
- A log is 180 cm long, and is sawn through and through into eight boards 28 mm thick, with 4 mm lost
  to each cut. The slabs on each side are waste. The log turns in steps of 5°.
- A panel runs along the grain, and is placed to the millimeter. It may touch a knot. Knots are round,
  a ball for each year's growth, so a panel's corner can go where one curves away.
- A knot that's inside a board, or only on its other face, spoils a panel too. It's drawn as a shadow.
  One that's under the bark on a board's edge shows through the bark.
- A knot gets a mark, `●`, if what's in view of it fills under two cells of the sawn face. So one
  that's wholly under the bark always has a mark, as well as its true shape.
- A mark or a letter moves up to two cells to keep out of panels and off other writing. It stands on
  an outline only if there's no other room, and never on a corner. Knots don't share marks.
- A branch has one letter, on the boards, on the bark and in the replay. It's lettered on just the
  boards that hold some of its wood, however little.
- In the replay, a branch that's never buried is lettered from its first year, where it leaves the
  trunk. The others are lettered once they're buried. No letter hides another.
- Chalk goes on a scar from within 45 mm of its middle, or about 10 mm of its rim. Bare bark can be
  chalked too. On an end, the pointer has to be on the knot's own wood. That's also when it's at a clue.
- A mark on the bark stays where it is unless it would touch another, or cover an arrow, the clue's name
  or the middle of the unchalked scar at the pointer. It then moves up to two rows, and between the
  arrows only as a last resort. The mark at the pointer chooses first, and then the clues'. A mark on
  bare bark that finds no room is left out of the picture until there is some.
- After the cut, a scar's letter takes its mark's place, and moves by the same rule. It's three cells
  wide, so it may move where a single digit didn't.
- At the side of the picture, on the bark or an end, a mark moves a column inward to stay whole, until
  its middle is out of view. A ruler's number is left out where a mark would cover it or run into it.
- A thin scar at an end is drawn up to a cell farther in, so that it shows. Its place doesn't change.
  With 256 colors, faint scars are drawn darker than in 24-bit color.
- An end's clue has its middle where the knot is widest, but always inside the bark. Its mark shows on
  that end alone, and is separate from any on the bark beside it.
- On an end, the pointer's place among the clues is that end's distance and the pointer's bearing.
- The chalk oval is a line of Braille dots, with the bark showing behind them. In plain characters,
  they're dark on light where they're over a scar. It stays after the cut.
- An end gives the reach in whole tenths. Beside the pith it says "under 1", since the key 0 chalks ten.
- Ctrl-H rubs out too, since some terminals send Backspace that way.
- A step is one key that changed the chalk. Looking around isn't one, and nor is the digit that a mark
  already has, a nudge past 0.6 or 10, or a key with no mark to work on. On bare bark, the same digit
  from beside a mark moves it, so that's a step.
- `u` opens the page where the step was taken, with the pointer where it was then. The zooms, the saw's
  angle and the other page's pointer stay as they are. There's no redo, and no limit to the steps.
- With no step to take back, "Nothing to undo." replaces the line above the keys until the next key,
  even one that does nothing. Each log starts with no steps, and `u` does nothing while the help is open.
- The saw's question replaces the line above the keys. Another Enter leaves it up, and any other key
  takes it away and does its usual work, even `?` or a capital `Y`. Asking isn't a step.
- The saw's sketch assumes a branch of average slope under each mark, and of average thickness where
  there's no scar. So the saw says "about" of every forecast, and that even true chalk can be out.
- A panel in the sketch takes only the columns that it wholly covers, so that a knot fits beside it.
- The chart gives numbers over 9 in full, on two lines by turns if they'd touch. If a log is sawn with
  no chalk, the chalk's row says so.
- The rings of an end bulge over any branch whose tip is near, even if that was sawn off with the rest
  of the tree.
- Both ends are drawn as if from the butt, and both faces of a board the same way up.
- A knot in an end gets a dot if it's under four cells across on the screen.
- With fewer than 256 colors, or NO_COLOR, pictures are drawn in plain characters, and the bark shows
  only its scars. A board's grain is then `-` and `=`, and only its knots have denser characters.
- The next log has the next number. A number need give the same tree only within one version.
  Nothing is saved.
