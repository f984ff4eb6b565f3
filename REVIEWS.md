# Reviews

## 2027-01-08, after "Undo with `u`"
No bug found.

### What I tried
- All 100,000 logs that can come up at random. Each grows without a panic, each clue can be pointed at
  and takes its own mark, and no scar covers another's middle.
- Every clue of 1,200 logs on 80 by 24, at one of the four zooms for each log: its mark shows, and no
  line is cut short.
- 1,200 cuts, scrolled down at the first two zooms, on terminals up to 200 by 54 and in all four kinds of
  color. Every knot shows with its letter, and none is inside a panel.
- In the built program, 90 rounds of 150 random keys, with undo and the help among them. Each ended
  with the same text whether it was typed in one burst or at uneven speeds, and undid to "0 chalked".
- Chalking all over the bark and undoing it all, `u` after the cut and after `n`, the last log number,
  bad options, no terminal, SIGTERM, SIGHUP, and resizing during play between 1 by 1 and 300 by 90.

### For the owner to decide
1. **A perfect survey can be well out.** NOTES.md says "a little out", and the saw says "if your chalk
   tells the whole story". On log 495, chalk the clues in order with their true reaches: 6.8, 4, 10, 2,
   3.8, 10, 3.6, 3.4, 3.8, 1.6, 10, 2.4, 3.6, 9.4, 10 and 3.4. The chart's one best angle is 90°, with
   7 panels, and that cut gives 4. Over the first 5,000 logs, surveyed perfectly, 9% of the underlined
   angles lose. On 35 logs the chart's best angles all lose, and on 30, such as log 32, it underlines
   none. Should the saw or the help warn of that, or the yard pass over such logs?
2. **`u` doesn't take back the cut,** which is NOTES.md's open question. One stray Enter can end a
   round: at the saw, `?` and then Enter twice closes the help and saws the log. Should the cut ask
   first?
3. **Marks on bare bark can hide the pointer, and each other.** On a fresh log 1 at 80 by 24, `h5ll5h`
   hides both `▶` and `◀`. Three marks of 4.8, one step apart, read "4.4.4.8". The marks themselves
   are right.
4. **Backspace rubs out only if the terminal sends it as DEL,** as most do. Sent as Ctrl-H, it does
   nothing.

Rounding still wins log 6 at 40° and loses log 12 at 5°, as README.md says. The owner has already
accepted that.

## 2027-01-08, a second look
One small bug found.

### Bug: a faint scar at the very top of the log doesn't show at the first zoom
**Input.** On 80 by 24 with 24-bit color, run `tmp/main --log 1797`, and press Enter, End and `[`. That
goes to clue 17, the log's faintest scar, at 179 cm, 185°. With 256 colors, the same keys on log 1340 go
to clue 19, which is that log's faintest.

**The right answer.** A scar shows between `▶` and `◀`. README.md says that a log's faintest scar shows
"on an 80 by 24 terminal at every zoom, in any colors", and SPEC.md has the player find scars by
scrolling along the trunk.

**What it did.** The line says "a faint, thin scar", but the bark is plain. In both cases, every cell of
the picture is just as it is with that scar taken away. The tests' own `expect_faintest_scar_to_show`
fails at zoom 0 for logs 1340, 1409 and 1797, so a generated input could fail on it too.

**How far it goes.** By that test's measure, a scar fails to show on 15 of logs 0 to 3,999, in 24-bit
color, 256 colors or both: 150, 357, 873, 1340, 1409, 1429, 1558, 1797, 1933, 1996, 2028, 2210, 2437, 3472
and 3572. Each is within 3 mm of the top. They all show at the second zoom and in plain characters. On
logs 0 to 1,999, some fail on 81 columns too, and none on 90, 100 or 120. The harm is small, since `]`
still finds the scar, and its branch also leaves a knot in the top.

### What else I tried
I looked at the pages, zooms and terminals that the last review left out. Nothing else was wrong.
- The replay of 700 logs, in every year and from all 36 sides in the last, at six sizes. Each letter
  that's due is there once, and ends at its own branch's tip.
- The boards of 500 cuts at the two closest zooms, scrolled both ways, on either face and on terminals up
  to 240 by 67, in plain characters. The letters match a separate calculation of which boards hold which
  branches. Each has wood or a mark by it, and none is inside a panel.
- The saw on 200 partly chalked logs, at every angle before and after the cut, at seven sizes. The note,
  the chart and the sketch agree, with two-digit counts too.
- Full surveys of the logs that are most crowded, out of 20,000: the 124 with two clues in the top, and
  the 200 with the closest scars. No mark or letter hides another.
- The tallest scar of those 20,000, which is log 16870's clue 5. On 24 rows it's whole at the third zoom,
  so the gap that README.md names at the closest zoom does no harm.
- In the built program: Ctrl-Z and `fg`, Ctrl-C, a paste, function keys, Alt and Ctrl keys, letters outside
  ASCII, `LANG=C`, and `TERM` as dumb, vt100, linux and xterm.
- Twelve minutes of the project's own tests on new inputs, which passed.

I have nothing to add to the four points for the owner above.
