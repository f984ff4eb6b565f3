# Notes

## Open questions
- The carpenter "can afford one log". Should the player pick it from several? For now the game hands
  over one log at a time, and the only choice is the saw's angle.
- The spec gives no sizes and no sawing pattern. For now a door takes one panel, and the log is sawn
  through and through, with every cut parallel.
- Should a log's number give the same tree in every version? For now it needn't: the yard picks a
  tree by its yields, so a change to how panels are laid out changes a few numbered logs.

## Rules that must always hold
1. Every knot that I find belongs to a branch that grew in this tree, and I can follow it from board
   to board.
2. Every buried branch leaves a clue that I can see, on the bark or on an end.
3. A panel counts only if it's full size, free of knots and overlaps no other panel.
4. I'm never denied a panel that a board had room for.
5. Every log that I'm given can make six doors, but only at a few angles.
6. I get one cut, and nothing shows me the inside of the log before it.

## Other rules
- A log is 180 cm long, and gives eight boards 28 mm thick, with 4 mm lost to each cut. The slabs on
  each side are waste. The log turns in steps of 5°.
- A panel runs along the grain, and is placed to the millimeter. It may touch a knot. Knots are round,
  a ball for each year's growth, so a panel's corner can go where one curves away.
- A knot that's inside a board, or only on its other face, spoils a panel too. It's drawn as a shadow.
- A branch has one letter, on the boards, on the bark and in the replay. It's lettered on just the
  boards that hold some of its wood, however little.
- Chalk on or within 45 mm of a scar goes on that scar. Bare bark can be chalked too, as for a branch
  that only shows on an end.
- The saw's sketch assumes a branch of average slope and thickness under each mark, so even true
  marks can be a little out.
- Both ends are drawn as if from the butt, and both faces of a board the same way up.
- A knot in an end gets a dot if it's under four cells across on the screen.
- With fewer than 256 colors, or NO_COLOR, pictures are drawn in plain characters, and the bark shows
  only its scars.
- The next log has the next number. Nothing is saved.
