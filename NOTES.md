# Notes

## Rules that must always hold
These hold at every grade, and "I" is the player.
1. A sheet has five fakes. Each breaks exactly one custom in the handbook, and every real feature
   keeps them all.
2. No feature, real or false, keeps a custom only because of a fake. A road is real even if it leads
   only to a fake.
3. A fake is revealed once I expose it or the game ends. Until then it looks like anything else of
   its kind, and the screen and the keys treat it as they would a real feature.
4. I can expose every fake from what the screen shows.
5. If I name a custom that a feature breaks, I'm upheld. If I name one that it keeps, that's a
   mistake even on a fake, and I don't learn whether it's one.
6. But an accusation costs nothing if it repeats an earlier one, or if its custom doesn't bind that
   feature. The notes list just the customs that bind it, and the arrows skip the rest, though their
   numbers can still be picked. Custom 5 binds only offshoots.
7. I win when I've exposed every fake. I lose by giving up, or at my fifth wrong accusation as an
   apprentice, my third as a journeyman or my second as a master. Nothing changes the result after
   that.
8. The notes never say "A fake!" on a square that a real stream runs through.
9. Counting a sheet's features, by kind or by ending, doesn't give its fakes away. README.md's two
   limits on this are accepted.
10. Every fake on a master's sheet is a near miss, and none on an apprentice's is.
11. A custom has a star exactly when I'm an apprentice and an unrevealed fake breaks it. The star is
    on the handbook's page of customs, in the notes and in the list that I accuse from, whichever
    feature is selected, and only an apprentice's handbook explains it. Stars and Tab never tell an
    unrevealed fake from a real feature that the same customs bind.
12. I never lose a survey by changing grade without being asked.
13. `u` takes back my last step on this sheet, and leaves my ticks and my cursor just as they were
    before it. A step is ticking a feature (even an exposed fake, whose cross hides the tick), taking
    a tick away or clearing at least one tick. `u` never takes back an accusation or giving up,
    changes the zoom, or brings back anything from an earlier sheet. The line under the map says
    what was taken back, and names the feature if there was one. With no step left, it says "There's
    nothing to take back.", and nothing else changes.
14. A village's name never hides all of the water, wood or marsh that decides a custom, and never
    covers a feature, a road, a stream or the water that a stream runs into. Where it goes never
    depends on which features are false. It's left off the map where it has no room, but is always
    in the notes. Counted over all sheets, at least nine villages in ten have their names on the map
    at the opening zoom.

## Other rules
### The sheet
- A near miss is measured on the finished sheet. By custom:
  1. The stream climbs exactly two heights in all.
  2. The nearest river, lake or sea is 2 squares from the stream's last square.
  3. The bridge spans 3 squares.
  4. The nearest thing that the ending promises is 4 squares away.
  5. The offshoot is level with its village, or one height the wrong way.
  6. The nearest stream or river is 2 squares away.
  7. The nearest square where 3 or 4 roads meet is 2 squares away.
  8. The highest land within 3 squares is one higher than the beacon.
  9. Marsh touches the building only diagonally.
- All nine customs get broken at each grade, and real features come as close to their limits at
  each. One number's sheets at different grades are unrelated.
- A deal takes under a second.
- A sheet averages 43 features. Offshoots aside, it has one or two villages with each ending. No two
  features have the same name.
- At least three squares lie between each building or spring and the edge, so all that its customs
  ask about is on the sheet.
- No village, real or false, stands within 2 squares of an inn.
- Every square of sea is joined to the sheet's edge by sea, lake or river, counting diagonal steps.
- A bridge, fake or real, joins two banks that have no way between them by land.
- A false stream that runs uphill climbs at least two heights in all. One that stops short ends
  clear of any water or marsh: none touches its last square, not even another stream.

### The map
- Any square of a bridge, or of a stream on land, selects it. Below a confluence, that's the longest
  stream that isn't a revealed fake. A tie goes to the spring that's further north, and then west.
- Exposing a stream from a square that it shares moves the cursor to its spring.
- Up close, the selected stream keeps its color all the way to its end, whoever holds the water
  below a confluence, since its customs ask about all of it. So does a revealed fake.
- At the opening zoom, as up close, at least one square of each of these shows its mark wherever
  there is one: marsh that touches a building, river that touches a mill, and what a village's
  ending promises within 3 squares. Heights may need zooming in. If roads, streams or bridges cross
  every such square, one of them has the mark in or just after its line, as in `═♣═` or `╭ψ`.

### The keys and the screen
- During play, Tab skips ticked and exposed features, and once the game is over it goes round the
  fakes. I can still move to a feature that Tab skips, and tick or accuse it. When I've ticked all
  that Tab visits, I'm told that I've ticked a fake.
- Giving up and clearing the ticks always ask first. Quitting and dealing ask only once there's a
  survey to lose, which is a tick, an exposed fake or a mistake in a game that isn't over. Cleared
  ticks don't count, since I've already said yes to losing them.
- The list of grades opens from the map or the report, and starts on mine. Its arrows go round, and
  Enter deals a random sheet, even at the grade that I have. Escape, or answering no, takes me back
  to where I opened it, with nothing changed.
- The title bar and the report name my grade, and the score and the handbook give its limit. At 80
  by 24, with a sheet number of up to six digits, nothing is cut and no page scrolls. None of it
  needs color.
- A page of the handbook that doesn't fit scrolls a line at a time with Up and Down, or k and j, as
  well as with Page Up and Page Down. The line of keys says so only on such a page.
