# Notes

## Rules that must always hold
1. Every real feature keeps every custom in the handbook.
2. A sheet has five fakes, and each breaks exactly one custom.
3. A fake is revealed once I expose it or the game ends. Until then it looks like anything else of
   its kind, and the screen and the keys treat it as they would a real feature.
4. I can expose every fake from what the screen shows.
5. If I name a custom that a feature breaks, I'm upheld. If I name one that it keeps, I'm not.
6. I win when I've exposed every fake, I lose at my third wrong accusation or by giving up, and
   nothing changes the result after that.
7. The notes never say "A fake!" on a square that a real stream runs through.
8. Counting a sheet's features, by kind or by ending, doesn't give its fakes away.

## Other rules
- Streams, bridges, villages, mills, inns and beacons are features. The land, the open water and the
  roads are their surroundings, and can't be accused.
- Accusing a fake by a custom that it keeps is a mistake, and doesn't show that it's a fake.
- The five fakes break five different customs, and at least one is a village.
- A sheet averages 43 features. Offshoots aside, it has one or two villages with each ending.
- No real feature depends on a fake to keep a custom.
- At least three squares lie between each building or spring and the edge, so no evidence is
  off the sheet. No two features have the same name.
- An accusation costs nothing if it repeats an earlier one, or if its custom doesn't bind that kind
  of feature. Its number can still be picked, but the arrows skip it.
- A bridge, fake or real, joins two banks that have no way between them by land.
- Any square of a bridge, or of a stream on land, selects it. Below a confluence, that's the longest
  stream that isn't a revealed fake. A tie goes to the spring that's further north, and then west.
- Exposing a stream from a square that it shares moves the cursor to its spring.
- Up close, the selected stream keeps its color all the way to its end, whoever holds the water
  below a confluence, since its customs ask about all of it. So does a revealed fake.
- A false stream that runs uphill climbs at least two heights in all. One that stops short ends
  clear of any water or marsh: none touches its last square, not even another stream.
- A village's name never covers a feature, a road, a stream or the water that a stream runs into.
  It's left off the map where it has no room, but is always in the notes beside it.
- Ticks are only the player's reminders. Tab skips ticked and exposed features, and once the game is
  over it goes round the fakes.
- Giving up and clearing the ticks ask first, and so does quitting once there's work to lose.
- A page of the handbook that doesn't fit scrolls a line at a time with Up and Down, or k and j, as
  well as with Page Up and Page Down. The line of keys says so only on such a page.
- Nothing is saved.
