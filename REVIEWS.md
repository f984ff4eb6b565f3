# Reviews

## 2027-01-08, after "Undo with `u`"
No bug found.

### What I tried
- All 100,000 logs that can come up at random. Each grows without a panic, each clue can be pointed at
  and takes its own mark, and no scar covers another's middle.
- Every clue of 1,200 logs on 80 by 24, at one of the four zooms for each log: its mark shows, and no
  line is cut short.
- 1,200 cuts, scrolled down at the first two zooms, on terminals up to 200 by 54 and in all four kinds of
  color. Every knot shows with its letter, and none is inside a panel.
- In the built program, 90 rounds of 150 random keys, with undo and the help among them. Each ended
  with the same text whether it was typed in one burst or at uneven speeds, and undid to "0 chalked".
- Chalking all over the bark and undoing it all, `u` after the cut and after `n`, the last log number,
  bad options, no terminal, SIGTERM, SIGHUP, and resizing during play between 1 by 1 and 300 by 90.

### For the owner to decide
1. **A perfect survey can be well out.** NOTES.md says "a little out", and the saw says "if your chalk
   tells the whole story". On log 495, chalk the clues in order with their true reaches: 6.8, 4, 10, 2,
   3.8, 10, 3.6, 3.4, 3.8, 1.6, 10, 2.4, 3.6, 9.4, 10 and 3.4. The chart's one best angle is 90°, with
   7 panels, and that cut gives 4. Over the first 5,000 logs, surveyed perfectly, 9% of the underlined
   angles lose. On 35 logs the chart's best angles all lose, and on 30, such as log 32, it underlines
   none. Should the saw or the help warn of that, or the yard pass over such logs?
2. **`u` doesn't take back the cut,** which is NOTES.md's open question. One stray Enter can end a
   round: at the saw, `?` and then Enter twice closes the help and saws the log. Should the cut ask
   first?
3. **Marks on bare bark can hide the pointer, and each other.** On a fresh log 1 at 80 by 24, `h5ll5h`
   hides both `▶` and `◀`. Three marks of 4.8, one step apart, read "4.4.4.8". The marks themselves
   are right.
4. **Backspace rubs out only if the terminal sends it as DEL,** as most do. Sent as Ctrl-H, it does
   nothing.

Rounding still wins log 6 at 40° and loses log 12 at 5°, as README.md says. The owner has already
accepted that.
