# Notes

## Open questions
- Does an inn depend on a fake if one of the roads at its fork leads only to a false village? For
  now it doesn't, since roads are never false, and the ticket's list of sheets with that fault
  leaves such sheets out. It happens only to an inn that's false for touching a marsh, on about one
  sheet in 100, such as The Wen Arms on sheet 223. Ruling it out would change those sheets.
- Do nine villages in ten have to keep their names on every sheet, or over all sheets? For now it's
  over all sheets, where it's about 94%. About one sheet in five is below nine in ten, nearly always
  because roads, streams and other villages leave no room.

## Rules that must always hold
These hold at every grade.
1. Every real feature keeps every custom in the handbook.
2. A sheet has five fakes, and each breaks exactly one custom.
3. A fake is revealed once I expose it or the game ends. Until then it looks like anything else of
   its kind, and the screen and the keys treat it as they would a real feature.
4. I can expose every fake from what the screen shows.
5. If I name a custom that a feature breaks, I'm upheld. If I name one that it keeps, I'm not.
6. I win when I've exposed every fake. I lose by giving up, or at my fifth wrong accusation as an
   apprentice, my third as a journeyman or my second as a master. Nothing changes the result after
   that.
7. The notes never say "A fake!" on a square that a real stream runs through.
8. Counting a sheet's features, by kind or by ending, doesn't give its fakes away. README.md's two
   limits on this are accepted.
9. Every fake on a master's sheet is a near miss, and none on an apprentice's is.
10. A custom has a star exactly when I'm an apprentice and an unrevealed fake breaks it. Stars and
    Tab never tell a fake from its real twin.
11. I never lose a survey by changing grade without being asked.
12. When `u` takes back a step, my ticks and my cursor are just as they were before that step.
13. `u` never brings back anything from an earlier sheet.
14. A name never hides all of the water, wood or marsh that decides a custom.
15. No feature, real or false, keeps a custom only because of a fake.
16. An accusation by a custom that the feature's notes don't list never costs a mistake.
17. `u` never takes back an accusation or giving up.

## Other rules
- A near miss only just breaks its custom, measured on the finished sheet. By custom:
  1. The stream climbs exactly two heights in all.
  2. The nearest river, lake or sea is 2 squares from the stream's last square.
  3. The bridge spans 3 squares.
  4. The nearest thing that the ending promises is 4 squares away.
  5. The offshoot is level with its village, or one height the wrong way.
  6. The nearest stream or river is 2 squares away.
  7. The nearest square where 3 or 4 roads meet is 2 squares away.
  8. The highest land within 3 squares is one higher than the beacon.
  9. Marsh touches the building only diagonally.
- All nine customs get broken at each grade, and real features come as close to their limits at
  each. A deal takes under a second.
- A journeyman's sheet is the one that its number gave before there were grades. One number's sheets
  at different grades are unrelated.
- Streams, bridges, villages, mills, inns and beacons are features. The land, the open water and the
  roads are their surroundings, and can't be accused.
- Accusing a fake by a custom that it keeps is a mistake, and doesn't show that it's a fake.
- The five fakes break five different customs, and at least one is a village.
- A sheet averages 43 features. Offshoots aside, it has one or two villages with each ending.
- No village, real or false, stands within 2 squares of an inn.
- Every square of sea is joined to the sheet's edge by sea, lake or river, counting diagonal steps.
- At least three squares lie between each building or spring and the edge, so no evidence is
  off the sheet. No two features have the same name.
- An accusation costs nothing if it repeats an earlier one, or if its custom doesn't bind that
  feature. Its number can still be picked, but the arrows skip it. Custom 5 binds only offshoots.
- A bridge, fake or real, joins two banks that have no way between them by land.
- Any square of a bridge, or of a stream on land, selects it. Below a confluence, that's the longest
  stream that isn't a revealed fake. A tie goes to the spring that's further north, and then west.
- Exposing a stream from a square that it shares moves the cursor to its spring.
- Up close, the selected stream keeps its color all the way to its end, whoever holds the water
  below a confluence, since its customs ask about all of it. So does a revealed fake.
- A false stream that runs uphill climbs at least two heights in all. One that stops short ends
  clear of any water or marsh: none touches its last square, not even another stream.
- A village's name never covers a feature, a road, a stream or the water that a stream runs into.
  It's left off the map where it has no room, but is always in the notes beside it. At least nine
  villages in ten have theirs at the opening zoom. Where a name goes never depends on which features
  are false.
- At the opening zoom, as up close, at least one square of each of these shows its mark wherever
  there is one: marsh that touches a building, river that touches a mill, and what a village's
  ending promises within 3 squares. Heights may need zooming in. If roads, streams or bridges cross
  every such square, one of them has the mark in or just after its line, as in `═♣═` or `╭ψ`.
- Ticks are only the player's reminders. Tab skips ticked and exposed features, and once the game is
  over it goes round the fakes.
- On the map, `u` takes back my last step, and then the one before, with no limit, no question and
  no redo. The zoom stays as it is. It still works once the game is over, since ticks are no part of
  the result.
- The steps that `u` takes back are ticking a feature, taking a tick away and clearing at least one
  tick. An exposed fake's tick counts, though its cross hides it.
- After `u`, the line under the map says what was taken back, and names the feature if there was
  one. With no step left, it says "There's nothing to take back.", and nothing else changes.
- Stars are on the handbook's page of customs, in the notes and in the list that I accuse from. A
  custom's star is the same whichever feature is selected. Only an apprentice's handbook explains
  them.
- During play, an apprentice's Tab also skips any feature that no starred custom binds. She can
  still move to a skipped feature, and tick or accuse it. When she has ticked all that Tab visits,
  she's told that she has ticked a fake.
- Giving up and clearing the ticks ask first. So do quitting and dealing from the list of grades,
  once there's work to lose, which is a tick or an accusation in a game that isn't over. Cleared
  ticks aren't work to lose, since I've already said yes to losing them.
- The list of grades opens from the map or the report, and starts on mine. Its arrows go round, and
  Enter deals a random sheet, even at the grade that I have. Escape, or answering no, takes me back
  to where I opened it, with nothing changed.
- The title bar and the report name my grade, and the score and the handbook give its limit. At 80
  by 24, with a sheet number of up to six digits, nothing is cut and no page scrolls. None of it
  needs color.
- A page of the handbook that doesn't fit scrolls a line at a time with Up and Down, or k and j, as
  well as with Page Up and Page Down. The line of keys says so only on such a page.
- Nothing is saved.
