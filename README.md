# Reading the Log

A game for the terminal. A village carpenter needs six clear door panels and can afford one beech
log. Study its bark and ends, guess where the old branches lie, and choose the angle for the saw.

    stet build
    tmp/main            # a random log
    tmp/main --log 1    # the same log every time

It needs 80 by 24 cells, and looks best on a larger terminal with 24-bit color.

## Playing
A scar heals round, and is stretched around the trunk as that thickens. So one that's twice as tall
on the screen as it's wide has a knot that reaches halfway from the pith to the bark. Chalk it with a
5. The saw page sketches the boards that your chalk predicts, at each angle. You get one cut.

| Key | Page | Keys there |
|-|-|-|
| `b` | The bark | ←→ along, ↑↓ around, `+` `-` zoom, `1` to `9` chalk a reach in tenths, `0` chalks ten, `x` rubs out |
| `e` | The ends, with rings, knots and bulges | Arrows move, `+` `-` zoom |
| `s` | The saw | ←→ turn the log, Enter saws it |
| `o` | The boards, after the cut | Arrows scroll, `+` `-` zoom, `f` shows the other faces |
| `g` | The tree's growth, after the cut | ←→ years, ↑↓ around, Space replays |

Tab turns the page, `hjkl` work as arrows, `?` explains the scars and `q` quits. After the cut, the
bark tells you what each scar hid, the saw shows what every other angle would have given, and `n`
brings the next log.

## What's proved
- Every panel that's counted is 60 by 30 cm, lies wholly inside the log and overlaps no other.
- No layout fits more panels on a board, if they run along the grain and sit on whole millimeters.
  The log's radius is rounded down to a millimeter too.
- No branch passes through a panel, at any depth in its board. Every knot in a board is a piece of
  one of the tree's branches, and every piece that reaches into a board is one of its knots. These
  hold for the branches once they've been turned to face the saw. The turning, which rounds to the
  millimeter, is only tested.
- Every branch of a log that you're given has a scar in the bark or a knot in an end. That these are
  drawn so that you can see them is only tested.
- A second cut doesn't change the boards, and chalking after the cut doesn't change your marks.

## What's checked as it runs
- Each year's piece of a branch has to join the one before.
- A log is only handed over if three neighboring angles make six doors, and at most 8 of the 36 do.

## What's only tested
- A knot carries on into the next board in the same place.
- Reading every scar wins at least 36 of the first 40 logs.
- How trees grow, the pictures, the keys, and that no page shows the inside before the cut.
