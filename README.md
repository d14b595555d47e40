# The Village That Isn't

A map-reading game for the terminal. It grows a country in which streams run downhill, roads bridge
rivers at narrow points, mills need water and villages are named for what's nearby. Then it slips in
five fakes. They're drawn like everything else, but each breaks exactly one of the nine customs in
your surveyor's handbook. Expose them all before you've made too many wrong accusations.

    stet build
    tmp/main                             # a new country, for a journeyman
    tmp/main --sheet 77 --grade master   # the same number and grade always give the same sheet

| Grade | Its five fakes | The wrong accusation that loses | Stars |
|-|-|-|-|
| apprentice | None is a near miss | The fifth | Yes |
| journeyman | Any may be a near miss | The third | No |
| master | All are near misses | The second | No |

A near miss only just breaks its custom, as NOTES.md sets out. A star marks each custom that an
unrevealed fake breaks, and an apprentice's Tab visits only the features that those customs bind.

It needs a UTF-8 terminal, and is laid out for 80 by 24 or larger. With fewer than 256 colors it
uses none, and can still be played.

| Key | What it does |
|-|-|
| arrows, `h` `j` `k` `l` | Move the cursor, which pans the map. With Shift, move five squares |
| `+` `-` | Zoom. Up close, you can read each square's height and each stream's flow |
| Tab, Shift-Tab, or `n` `p` | Go to the next feature, or the one before |
| Space, `c` | Tick off a feature that you believe in, or clear every tick |
| `u` | Take back your last tick, untick or clearing, and go back to where you were. Each further `u` takes back the one before. Accusations and giving up stand |
| `f` | Flag the feature. Pick a custom by its number or the arrows, and Enter accuses |
| `b` `?` | Open the handbook. Up and Down scroll a page that doesn't fit |
| `d` | List the grades. Pick one by its number or the arrows, and Enter deals a sheet |
| `g`, `r`, `q` | Give up, deal a new sheet once the game is over, or quit |
| Ctrl-C | Quit without asking, even in the middle of a survey |

## What you can tell without the map
Counting won't find the fakes. How many features a sheet has of each kind, and how many villages of
each ending, is settled before any is picked to be false. There are two limits:
- Some kinds are false more often than others. It's about one offshoot (an Upper or Nether village)
  in five, one inn in seven, and from one in eight to one in twelve of each other kind.
- No real offshoot is named after a fake, so a village that has an offshoot is hardly ever false.

There are also three hints, none of which is ever certain:
- Where a village has both an Upper and a Nether, one of the two is false nearly two times in three.
  For any other two offshoots it's two in five.
- A stream of 15 squares or more is false about one time in four, and one of 10 or fewer about one
  time in fourteen.
- A village with three or four roads is false about one time in 90, and any other one time in eight.

## What's proved
- All nine customs are judged as src/rulebook.stet restates them, on any chart, down to which custom
  binds which feature. Judging never panics or hangs. A bridge is measured from the square where the
  chart keeps it, and it's only tested that this is its north or west end.
- Near misses are told from other fakes as src/rulebook.stet restates them, on any chart.
- During play, an accusation against a feature that isn't yet exposed is upheld exactly when the
  feature breaks that custom. Nothing real is ever exposed, a true accusation is never a mistake,
  and nothing counts twice. Until the game is over, some accusation would still be upheld.
- The custom that you pick is the one that's judged. It costs nothing if it doesn't bind the
  feature, and Upper and Nether binds only offshoots. It's only tested that the notes list just the
  customs that bind it, and that the arrows stop on just those.
- The game is lost at your grade's limit of mistakes or by giving up, and is otherwise won when
  every fake is exposed. After that, no accusation or giving up changes it. Giving up leaves the
  puzzle, the exposed fakes and the mistakes as they were.
- The five fakes of a dealt sheet break five different customs, and at least one is a village.
- A village's name is never placed over a feature, a road or a stream. At the opening zoom, the
  names leave at least one bare square, wherever there is one, of the marsh that touches a building,
  the river that touches a mill, and the water, wood or marsh that a village's ending promises.
  Drawing the names and that square's mark is only tested.
- During play, the game's list of revealed fakes has just those that are exposed, and it explains
  no others.
- Of the features that are found on a square, one is selected, and it's never a revealed fake if a
  real one is among them. Finding them, and what the notes then say, are only tested.
- A custom is starred exactly when you're an apprentice and an unrevealed fake breaks it. Drawing
  the stars is only tested.
- During play, Tab's stops are just the features that aren't ticked or exposed, and for an
  apprentice, that could break a starred custom. No fake is left out unless you've ticked or exposed
  it. Going from one stop to the next is only tested.
- A new sheet never replaces an unfinished game that has a tick, an exposed fake or a mistake until
  you've been asked. Ticks that you've cleared don't count, though `u` could bring them back. It's
  only tested that no key but `y` gets past the question, and that quitting asks too.
- A new sheet is at the grade that you picked, with no ticks, no score and no steps to take back.
- Ticking, taking a tick away and clearing at least one tick are each one step. It's only tested
  that nothing else adds or loses a step.
- Taking back a step puts your ticks and your cursor back as they were just before it. The earlier
  steps, the zoom, your accusations and the result stay as they are. With no step left, only the
  line under the map changes.

The proofs stop short of the keys and the screen. So it's only tested that each key does its job,
that `f` flags the feature under the cursor, and that the line under the map says the right thing.
Apart from judging, the proofs don't rule out a crash or a hang, so they don't show that a deal ever
finishes.

## What's checked as each sheet is dealt
- Each of the five fakes breaks exactly one custom, and every other feature keeps them all.
- A false stream climbs at least two heights in all, or ends clear of any water or marsh.
- Every fake on a master's sheet is a near miss, and none on an apprentice's is.
- No feature keeps a custom only because of a false stream, bridge or village. A road is never
  false, even if it leads only to a fake.
- No village is within 2 squares of an inn.
- Every square of sea is joined to the sheet's edge by open water, counting diagonal steps.

It's proved that every sheet that's dealt has passed these checks. One that fails is thrown away for
another, as is land that has no room for all of its features. It's only tested that most of a
journeyman's countries are kept, and about two in three are. slow/deal_times.stet, which is run by
hand, checks that sheets 1 to 5,000 each take under a second at every grade.

## What the build enforces
The answers are private to the game, and package.stet keeps the interface from calling the judge.
Code that worked them out again for itself, or that gave up on a copy of the game, would still
build.

## What's only tested
- The evidence is on the screen. A test player, who shares no code with the game's rules, reads the
  screen's characters and wins with no mistakes. She plays 25 journeyman's sheets on a very large
  terminal. At 80 by 24 she plays 7 at each grade, by panning, with a tick or a cross on every
  feature that Tab visits.
- At the opening zoom, the water, wood or marsh that decides a custom shows its mark, even if it's
  all under roads, streams or bridges, and with every feature ticked. That's tested on hand-drawn
  charts, and on sheets 1 to 1,000 at each grade, over which at least nine villages in ten have
  their names on the map (checks/opening_zoom.stet).
- The handbook agrees with the judge. She takes its numbers from the screen, and reaches the game's
  verdict on each side of every limit. Any other change to its page of customs fails the tests.
- Fakes look like everything else. For each way to be a fake, a hand-drawn fake and its real twin
  get the same keys, and every character and color has to match, but for the squares of evidence.
  An apprentice's twins are on sheets that break the same customs. On dealt sheets, the map is drawn
  from a chart that doesn't record which features are fakes, and each feature is named like its kind.
- Counting says next to nothing, over sheets 1 to 1,000 at each grade (checks/counting.stet).
  Offshoots aside, a village whose ending no other has is false about as often as the rest, and
  those that share an ending are usually all real. Each common total of a kind has a fake about as
  often as any other. A feature is usually real whatever kind is near it, at each common distance up
  to 8 squares.
- On those sheets, every custom is often broken at each grade, and one number's sheets seldom break
  the same five. Real villages and offshoots still come close to their limits (checks/grades.stet).
  Each number still gives the sheet that players know it by (checks/known_sheets.stet).
- Below a confluence, the notes, the colors, flagging and ticking go to the longest stream that
  isn't a revealed fake.
- All of each page of the handbook can be reached a line at a time, on terminals of 8 to 28 rows.
- Only accusing and giving up change the score, and once the game is over no key does, short of
  dealing a new sheet.
- On generated keys at every grade, `u` goes back through just the moves that changed the ticks, and
  never past the start of the sheet.
- Each number key picks its own custom.
- On 30 sheets, every bridge joins two banks that have no way between them by land. On 12, no name
  covers a feature, a road, a stream or its mouth.
- How the country grows, the words that explain an exposed fake, and the rest of the interface.
