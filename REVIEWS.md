# Reviews

## 2027-01-08, at 984255e

One small bug was found, in the advice. No wrong verdict, unsafe move, wrong trim or panic was.

### What was tried
- 14,500 made-up rigs through the built command, against a model written apart from it. They had nested
  boxes and dimmers, two supplies, bad connections, tracking and protected channels, and most were
  checked over a range. Loads, worst cues, which fixtures lose too much voltage, and trims all agreed.
  Moves were made singly, all together and in random sets. None caused an overload, a drop or a bad
  connection, and their "Eases" and patches were right.
- Repeated, null, unknown and out-of-range fields. Files that were empty, cut short, doubled, swapped,
  piped in or not UTF-8. Names with control characters or wide letters, cues named like options, and a
  full disk for the output. Each was answered or refused as it should be.
- README.md's library sample, and a caller that makes the moves and trims for a range and judges again.
- Rigs of up to 8,000 fixtures, and shows of up to 1,500 cues.

The cases below start from The Tempest at the Town Hall.

### Bug: a sound run is split up to balance the phases if a spare cable hangs on it
**Input.** Give the `twofer` type 3 sockets, and distro/3, distro/5 and distro/6 breakers of 10 A. Have
"3 masque" also set channel 3 to 100. Add this cable, with nothing plugged into it:

    {"name": "spare", "type": "12/3", "from": "front twofer", "length": 10}

**Right answer.** `No safe move was found that would help.`, which is what it says without the spare.
Front run carries 13.612 A, which is within every rating between it and the supply. NOTES.md says that a
run is split up only if it's too much for some part by itself, and that a sound run isn't split up to
balance the phases. The owner chose that rule, in the ticket "Three things that the verdict leaves unsaid".

**What it did.** It takes one lamp off the run:

    Move front 1 from front twofer to distro/5
      Eases company switch phase A

It does the same if the spare feeds a lamp that's never lit. The move is safe, and does cure the overload.

### For the owner to decide
- **Should a range's report warn of a drop that its move makes worse in another act?** Mark distro/1 and
  distro/4 as dimmers, and make front run 100 long and side run 90. Give the company switch 30 A and a
  second socket, with 1,000 of #2 feeder to a box "far" that has one stage pin dimmer, on B. Have
  "1 storm" set just channel 1 to 25, and 2 and 5 to 100. `--to "1 storm"` says to move front run to
  far/1, and then `With every move made, the rig fits.` That takes the front lamps from 5.17% to 9.03% in
  "3 masque", and nothing says so. The whole show's report does. README.md names this gap.
- **Should a filament with a channel have to be on a marked dimmer?** It's counted at its channel's level
  on any outlet, and the example marks no dimmers. With every level capped at 50, the rig fits. If those
  outlets really are plain power, the lamps burn at full, and phase A carries over 33 A against 32. If
  they're dimmers that nobody marked, the example's move of front run lacks its `Patch` line.
- **Is the search for moves fast enough for the largest shows?** Its time grows with the overloaded cues,
  as well as with the square of the circuits. With one phase of the supply overloaded, 972 circuits in
  1,000 cues took about 9 s, and 1,944 in 1,500 cues took 113 s, though that rig is judged in 0.6 s on a
  supply that's large enough. The arena rig at 4,000 circuits took 82 s. Nothing is printed meanwhile.

The owner has already accepted these gaps, and each can still pass a rig that an electrician would fail:
- **A mistyped channel.** With front 2 on channel "01", the rig fits, and front 2 is listed as never lit.
- **Fades.** On 38 A, the first two cues fit. With both looks up at once, phase A carries 32.679 A
  against 30.400.
- **Voltage after the drop.** On 100 A, the mover passes on 330 of cable, where it gets under its 200 V.
- **A breaker that's too large for its cable.** On 100 A, front run passes with distro/1 at 100 A too.
