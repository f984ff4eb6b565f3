# Notes

## Open questions
- The carpenter "can afford one log". Should the player pick it from several? For now the game hands
  over one log at a time, and the only choice is the saw's angle.
- The spec gives no sizes and no sawing pattern. For now a door takes one panel, and the log is sawn
  through and through, with every cut parallel.

## Rules that must always hold
1. Every knot that I find belongs to a branch that grew in this tree, and I can follow it from board
   to board.
2. Every buried branch leaves a clue that I can see, on the bark or on an end.
3. A panel counts only if it's full size, free of knots and overlaps no other panel.
4. I'm never denied a panel that a board had room for.
5. Every log that I'm given can make six doors, but only at a few angles.
6. I get one cut, and nothing shows me the inside of the log before it.
