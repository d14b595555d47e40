# The Village That Isn't

Mapmakers are said to plant invented places to catch copiers. In this map-reading game for the
terminal, you are the surveyor who has to find them.

The game grows a country that keeps nine customs: streams run downhill, bridges cross rivers at
narrow points, villages are named for what's nearby, and so on. Then it slips five fakes in among
the map's features, which are its streams, bridges, villages, mills, inns and beacons. The land, the
open water and the roads are always real. A fake is drawn like everything else, but it breaks
exactly one custom. You expose it by naming that custom, and you win by exposing all five before
you've made too many wrong accusations.

    The Village That Isn't · Sheet 77 · journeyman            Exposed 0/5  Wrong 0/3
      ≈ ≈ ≈ ≈ ♣ ♣ ♣ ♣ ● ♣ ♣ ║ ♣ ♣ ♣ ♣ ♣ ♣ ║           ╭ Wen Bridge ────────────────╮
          ≈ ≈ ≈ ♣ ♣ ╭─╯ ♣ ♣ ║ ♣ ● ♣ ♣ ♣ ♣ ║ ●         │ river                      │
              ≈ ≈ ╭─╯ ♣ ♣ ♣ ║ ♣ │ ♣ ♣ ♣   ╠═╪═════╗   │                            │
                ≈ │ ♣ ♣ ♣ ♣ ║   │         ║ ╰─╮   ╚═══│ 3 Bridges seek narrows     │
    ♣           ≈ ≈   ψ ψ ψ ║   │         ║   │ ♣ ♣ ♣ │ A bridge spans no more     │
              ψ ψ ≈ ≈       ╠═⌂═╪═════════╣   │ ♣ ♣ ♣ │ than 2 squares of river.   │
        Yewmere ψ ψ ≈ ≈ ≈ ≈ ║ ╭─╯         ║   │ ♣ ♣ ≈ │                            │
    ♣       ⌂   ψ ψ ≈ ≈ ≈ ≈ ▓ ≈   ⊗       ⌂   ╰───≈ ≈ │                            │
            ╚═╗       ≈ ≈ ≈ ▓ ≈ ≈ ≈   Rudwood   ≈ ≈ ≈ │                            │
              ║       ≈ ≈ ≈ ▓ ≈ ≈ ≈ ≈ ≈ ≈ ≈ ≈ ≈ ≈ ≈ ≈ │                            │
              ║             ▓ ≈     ψ ψ ψ ≈ ≈       ψ │                            │
    -         ║             ║       ψ ♣ ♣ ♣   ♣ ♣ ♣ ψ │                            │

## Expose your first fake
You need the Stet toolchain, and a UTF-8 terminal of 80 by 24 or larger. With fewer than 256 colors
the game uses none, and can still be played. Build it and start it from this folder:

    stet build
    tmp/main --sheet 77

1. The game opens on your handbook. Press Enter to close it.
2. Press Left three times and Up six times. The cursor is now on Wen Bridge, as in the screen above.
   The notes on the right say that a bridge spans no more than 2 squares, but this one, which is
   drawn with `▓`, spans 4.
3. Press `f` to flag it. The game asks "Which does it break?"
4. Press `3` for "Bridges seek narrows", and then Enter to accuse it. The line under the map says
   "Upheld! There's no such place as Wen Bridge."

Four fakes are left, and Tab takes you from one feature to the next. To leave, press `q` and then
`y`. Nothing is saved.

Each map is called a sheet. Without `--sheet` you get a random one, and the same number and grade
always give the same sheet.

## Keys
| Key | What it does |
|-|-|
| arrows, `h` `j` `k` `l` | Move the cursor, which pans the map. With Shift, move five squares. |
| `+` `-` | Zoom in or out. Up close, you can read each square's height and each stream's flow. |
| Tab, Shift-Tab, or `n` `p` | Go to the next feature, or the one before. |
| Space | Tick a feature that you believe in, so that Tab skips it, or take its tick away. Ticks are only your own reminders. |
| `c` | Clear every tick. |
| `u` | On the map, take back your last change to the ticks at once, even when the game is over. Press it again to go further back, with no limit. There is no redo, and accusations stand. |
| `f` | Flag the feature under the cursor. Pick a custom by its number or the arrows, and press Enter to accuse, or Escape to think again. |
| `b` `?` | Open the handbook, which has the customs and the legend. Tab turns its pages. |
| `d` | List the grades. Pick one by its number or the arrows, and press Enter for a new sheet. |
| `g` | Give up, and see the fakes. |
| `r` | Deal a new sheet, once the game is over. |
| `q` | Quit. The game asks first if you have work to lose. |
| Ctrl-C | Quit without asking. |

## Grades
You play as a journeyman unless you choose another grade, with `d` or as in
`tmp/main --grade master`. A near miss is a fake that only just breaks its custom, such as a bridge
that spans 3 squares. NOTES.md says what counts as one for each custom.

| Grade | Its five fakes | The wrong accusation that loses |
|-|-|-|
| apprentice | None is a near miss. | The fifth |
| journeyman | Any may be a near miss. | The third |
| master | All are near misses. | The second |

An apprentice also sees a star beside each custom that a hidden fake breaks, and her Tab visits only
the features that those customs apply to.

## What you can tell without the map
The five fakes break five different customs, and at least one of them is a village.

Counting won't find them. How many features a sheet has of each kind, and how many villages have
names with each ending, such as -wood or -mere, is settled before any is picked to be false. There
are two limits to that:
- Some kinds are false more often than others. About one offshoot (an Upper or Nether village) in
  five is false, one inn in seven, and from one in eight to one in twelve of each other kind.
- No real offshoot is named after a fake, so a village that has an offshoot is hardly ever false.

There are also three hints, none of which is ever certain:
- Where a village has both an Upper and a Nether, one of the two is false nearly two times in three.
  For any other two offshoots it's two in five.
- A stream of 15 squares or more is false about one time in four, and one of 10 or fewer about one
  time in fourteen.
- A village with three or four roads is false about one time in 90, and any other one time in eight.

## What is proved
`stet prove` shows that these always hold. It compares the game with src/rulebook.stet, which states
the rules a second time. The proofs cover what the game decides, and stop short of the keys and the
screen.

- The game judges all nine customs, and tells near misses from other fakes, as the rulebook does.
- Every sheet is checked as it's dealt, and one that fails is thrown away. A sheet that passes has
  five fakes that suit the grade and each break just one custom, and everything else on it keeps
  every custom. Nothing on it keeps a custom only because of a fake.
- During play, an accusation against a feature that you haven't yet exposed is upheld exactly when
  the feature breaks that custom. It costs nothing if you've made it before, or if the custom
  doesn't apply to that feature.
- You lose at your grade's limit or by giving up, and otherwise win by exposing every fake. No later
  accusation or giving up changes the result.
- A custom has a star exactly when you're an apprentice and a hidden fake breaks it. The list of
  features that Tab visits never leaves out a fake, unless you've ticked or exposed it.
- A village's name is never placed over a feature, a road or a stream. At the opening zoom, it never
  takes the last clear square of the water, wood or marsh that decides a custom.
- Taking back a change to the ticks restores your ticks and your cursor, and leaves the score alone.
- Dealing a new sheet and quitting (other than by Ctrl-C) ask first if an unfinished game has a
  tick, an exposed fake or a mistake.

## What is only tested
`stet test --scripts` tries these on examples.

- Each key does its job, and the map, the notes and the messages show what they should.
- Every fake can be found from the screen, and the handbook's words agree with the game. A test
  player, who reads only the screen and shares no code with the rules, wins 46 games with no
  mistakes.
- Fakes look like everything else. A hand-drawn fake and a real feature in the same place are given
  the same keys, and their screens match except on the few squares where their maps differ.
- On sheets 1 to 1,000 at each grade, counting says next to nothing, the water, wood or marsh that
  decides a custom shows at the opening zoom, and each number still gives the same sheet.
- The country is well formed. For example, every village has a road, and every bridge joins two
  banks and is measured from its end.
- The game doesn't crash or hang. slow/deal_times.stet, which is run by hand, checks that sheets 1
  to 5,000 are each dealt in under a second.

NOTES.md has the rest of the rules, and AGENTS.md is a guide to the code.
