# The Village That Isn't

A map-reading game for the terminal. It grows a country in which streams run downhill, roads bridge
rivers at narrow points, mills need water and villages are named for what's nearby. Then it slips in
five fakes. They're drawn like everything else, but each breaks exactly one of the nine customs in
your surveyor's handbook. Expose them all before you've made three wrong accusations.

    stet build
    tmp/main              # a new country
    tmp/main --sheet 77   # the same number always gives the same sheet

It needs a UTF-8 terminal, and is laid out for 80 by 24 or larger. With fewer than 256 colors it
uses none, and can still be played.

| Key | What it does |
|-|-|
| arrows, `h` `j` `k` `l` | Move the cursor, which pans the map. With Shift, move five squares |
| `+` `-` | Zoom. Up close, you can read each square's height and each stream's flow |
| Tab, Shift-Tab, or `n` `p` | Go to the next feature, or the one before |
| Space, `c` | Tick off a feature that you believe in, or clear every tick |
| `f` | Flag the feature. Pick a custom by its number or the arrows, and Enter accuses |
| `b` `?` | Open the handbook |
| `g`, `r`, `q` | Give up, deal a new sheet once the game is over, or quit |

## What's proved
- During play, an accusation against a feature that isn't yet exposed is upheld exactly when the
  feature breaks that custom. Nothing real is ever exposed, and a true accusation is never a mistake.
- The game is lost at the third mistake or by giving up, and is otherwise won when every fake is
  exposed. After that, no accusation or giving up changes it.
- Six customs are measured as the handbook words them: a stream's descent, a village's name, a
  mill's water, an inn's fork, a beacon's summit and the distance from a marsh. Applying each to the
  right features is only tested, and so is recognizing a stream's course, a fork or a landmark.

## What's checked as each sheet is dealt
Each of the five fakes breaks exactly one custom, and every other feature keeps them all. It's
proved that no game can begin on a sheet that hasn't passed this check. One that fails is thrown
away for another, and it's only tested that this is rare.

## What's only tested
- The evidence is on the screen. A test player, who shares no code with the game's rules, reads the
  screen's characters and wins 25 sheets with no mistakes. That also tests all nine customs.
- Fakes look like everything else. The map is drawn from a chart that doesn't record which they are.
- How the country grows, the keys, and the rest of the interface.
