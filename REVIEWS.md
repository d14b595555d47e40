# Reviews

## 2027-01-08, at 068721d
No bug found.

### What I tried
- I dealt 52,004 sheets, numbered from 5,001 up and about a third at each grade, and judged them
  with a separate program written from the handbook and NOTES.md. Every real feature kept every
  custom, and every fake broke just its own, by a margin that suits its grade. No name was repeated,
  and no feature was too near the edge. The slowest deal took 231 ms.
- I won a game at each grade in the built program. In each I ticked a false stream on water that it
  shares, exposed it there and pressed `u`. I pressed `u` again after winning, and on the next sheet.
- I tried a repeated accusation, a custom that doesn't bind, Space past the end of the tour, `u`
  after a mistake and after giving up, and the largest sheet number and the one above it.
- I ran 60 sessions of about 500 random keys each, with pastes and other text among them, while
  resizing the terminal between 0 by 0 and 300 by 100. None panicked or hung.

### For the owner to decide
None of these breaks a rule as it's written, but a player could mind each.
1. **Cleared ticks can be lost for good without a question.** On `--sheet 77`, close the handbook
   and press Tab, Space three times, `c` and `y`. `u` would bring the ticks back. But `q` now quits
   at once, and `d` and Enter deal at once. NOTES.md has this as an open question.
2. **`u` passes over an accusation, and takes back something else.** On `--sheet 77`, press Tab,
   Space, `f` and Enter, which is a mistake about Barley Beacon. `u` leaves the mistake, and takes
   away Tarl Bridge's tick, with no redo. The line under the map does say so. This is NOTES.md's
   other open question.
3. **Custom 5 costs a mistake on a village that couldn't break it.** On `--sheet 77`, press Tab five
   times to reach Amberfell, and then `f`, `5` and Enter. It's "Wrong 1/3", though the notes don't
   list custom 5 for Amberfell, and an apprentice's Tab treats it as binding only offshoots. `f`,
   `6` and Enter there is free. It would be one of a master's two mistakes.
4. **There are two hints that README.md's limits on counting don't mention.** Neither is ever
   certain.
   - Where a village has both an Upper and a Nether, one of those two is false 60 to 66% of the
     time, depending on the grade. For any other two offshoots it's 40%. The names alone show this,
     as with Upper and Nether Oakfell on `--sheet 5002`.
   - A stream of 15 squares or more is false about one time in four, and one of 10 or fewer about
     one time in fourteen.
