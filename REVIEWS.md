# Reviews

## 2027-01-08, at 068721d
No bug found.

### What I tried
- I dealt 52,004 sheets, numbered from 5,001 up and about a third at each grade, and judged them
  with a separate program written from the handbook and NOTES.md. Every real feature kept every
  custom, and every fake broke just its own, by a margin that suits its grade. No name was repeated,
  and no feature was too near the edge. The slowest deal took 231 ms.
- I won a game at each grade in the built program. In each I ticked a false stream on water that it
  shares, exposed it there and pressed `u`. I pressed `u` again after winning, and on the next sheet.
- I tried a repeated accusation, a custom that doesn't bind, Space past the end of the tour, `u`
  after a mistake and after giving up, and the largest sheet number and the one above it.
- I ran 60 sessions of about 500 random keys each, with pastes and other text among them, while
  resizing the terminal between 0 by 0 and 300 by 100. None panicked or hung.

### For the owner to decide
None of these breaks a rule as it's written, but a player could mind each.
1. **Cleared ticks can be lost for good without a question.** On `--sheet 77`, close the handbook
   and press Tab, Space three times, `c` and `y`. `u` would bring the ticks back. But `q` now quits
   at once, and `d` and Enter deal at once. NOTES.md has this as an open question.
2. **`u` passes over an accusation, and takes back something else.** On `--sheet 77`, press Tab,
   Space, `f` and Enter, which is a mistake about Barley Beacon. `u` leaves the mistake, and takes
   away Tarl Bridge's tick, with no redo. The line under the map does say so. This is NOTES.md's
   other open question.
3. **Custom 5 costs a mistake on a village that couldn't break it.** On `--sheet 77`, press Tab five
   times to reach Amberfell, and then `f`, `5` and Enter. It's "Wrong 1/3", though the notes don't
   list custom 5 for Amberfell, and an apprentice's Tab treats it as binding only offshoots. `f`,
   `6` and Enter there is free. It would be one of a master's two mistakes.
4. **There are two hints that README.md's limits on counting don't mention.** Neither is ever
   certain.
   - Where a village has both an Upper and a Nether, one of those two is false 60 to 66% of the
     time, depending on the grade. For any other two offshoots it's 40%. The names alone show this,
     as with Upper and Nether Oakfell on `--sheet 5002`.
   - A stream of 15 squares or more is false about one time in four, and one of 10 or fewer about
     one time in fourteen.

## 2027-01-08, at 63e30d3
No bug found. I looked where the review above didn't: at what's drawn, and at the terminal.

### What I tried
- I drew 6,000 sheets, numbered 700,001 to 702,000 at each grade, with every feature ticked. The
  project's test player, reading only the screen, reached the game's verdict on every feature. At 80
  by 24, no feature's notes, no report and no explanation of a fake was cut.
- On those sheets, a separate program found no bridge that can be walked around. No name covered a
  feature, a road, a stream or its mouth, or was nearer another village than its own.
- I ran the built program with true color, 256 colors, `NO_COLOR`, and `TERM` as xterm, linux,
  vt100, screen, dumb and empty. On six sheets in 256 colors, no mark had its background's color.
- I sent SIGTERM, SIGINT, SIGHUP, SIGQUIT and Ctrl-C, and each put the terminal back. Closing the
  terminal ends the program. After Ctrl-Z, a resize and `fg`, `u` still took back my tick.
- I tried bad options, redirected input and output, and piping the program into itself. Each was
  refused with a message. The number of a sheet dealt by `d` gave the same sheet by `--sheet`.
- The slowest Tab took 14 ms, up close at 286 by 83.

### For the owner to decide
These are as well as the four above. Again, none breaks a rule as it's written.
1. **A village with an inn two squares away is always false.** That was so for all 360 such
   villages, on 355 of the 6,000 sheets. No custom says so, and unlike the other hints it's certain,
   though it doesn't say which custom is broken. Penbridge, on `--sheet 700007 --grade apprentice`,
   is one. There's a weaker hint the other way: a village with three or four roads is false about
   one time in 90, against one in 8 for the rest.
2. **A fake can keep a custom only because of another fake, even an exposed one.** On
   `--sheet 700099`, expose Mallow Brook by custom 2, and the game says "There's no such place as
   Mallow Brook." It's the only water that touches Crane Mill. But accusing the mill by custom 6 is
   a mistake: "Wrong. Crane Mill keeps that custom." Only custom 9 is upheld. NOTES.md rules this
   out just for real features, and the handbook doesn't say that an exposed fake still counts. I
   found 33 such mills, -becks and -bridges.
3. **At the zoom that the game opens in, a name can hide the ground that decides a custom.** On
   `--sheet 700001 --grade master`, Gledbridge's own name covers the only marsh that touches it, so
   it looks real. That happened to 22 fakes. And 407 real mills looked dry, since a name covered all
   the river that touches them, as with Chad Mill on `--sheet 700003 --grade apprentice`. Up close
   the ground always shows, but the handbook's first page says to zoom in only for heights.
4. **A pool with land all round it can be sea.** On `--sheet 701331 --grade master`, Ambermere
   touches such a pool of four squares, and is false for having no lake. The pool is drawn with the
   sea's `~`, so the legend does settle it. 150 sheets had such a pool, and 37 -havens had no other
   sea nearby.
5. **Ctrl-C quits without asking,** even when `q` would ask. Nothing is saved, so the survey is lost.
