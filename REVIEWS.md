# Reviews

## 2027-01-08, at 984255e

One small bug was found, in the advice. No wrong verdict, unsafe move, wrong trim or panic was.

### What was tried
- 14,500 made-up rigs through the built command, against a model written apart from it. They had nested
  boxes and dimmers, two supplies, bad connections, tracking and protected channels, and most were
  checked over a range. Loads, worst cues, which fixtures lose too much voltage, and trims all agreed.
  Moves were made singly, all together and in random sets. None caused an overload, a drop or a bad
  connection, and their "Eases" and patches were right.
- Repeated, null, unknown and out-of-range fields. Files that were empty, cut short, doubled, swapped,
  piped in or not UTF-8. Names with control characters or wide letters, cues named like options, and a
  full disk for the output. Each was answered or refused as it should be.
- README.md's library sample, and a caller that makes the moves and trims for a range and judges again.
- Rigs of up to 8,000 fixtures, and shows of up to 1,500 cues.

The cases below start from The Tempest at the Town Hall.

### Bug: a sound run is split up to balance the phases if a spare cable hangs on it
**Input.** Give the `twofer` type 3 sockets, and distro/3, distro/5 and distro/6 breakers of 10 A. Have
"3 masque" also set channel 3 to 100. Add this cable, with nothing plugged into it:

    {"name": "spare", "type": "12/3", "from": "front twofer", "length": 10}

**Right answer.** `No safe move was found that would help.`, which is what it says without the spare.
Front run carries 13.612 A, which is within every rating between it and the supply. NOTES.md says that a
run is split up only if it's too much for some part by itself, and that a sound run isn't split up to
balance the phases. The owner chose that rule, in the ticket "Three things that the verdict leaves unsaid".

**What it did.** It takes one lamp off the run:

    Move front 1 from front twofer to distro/5
      Eases company switch phase A

It does the same if the spare feeds a lamp that's never lit. The move is safe, and does cure the overload.

### For the owner to decide
- **Should a range's report warn of a drop that its move makes worse in another act?** Mark distro/1 and
  distro/4 as dimmers, and make front run 100 long and side run 90. Give the company switch 30 A and a
  second socket, with 1,000 of #2 feeder to a box "far" that has one stage pin dimmer, on B. Have
  "1 storm" set just channel 1 to 25, and 2 and 5 to 100. `--to "1 storm"` says to move front run to
  far/1, and then `With every move made, the rig fits.` That takes the front lamps from 5.17% to 9.03% in
  "3 masque", and nothing says so. The whole show's report does. README.md names this gap.
- **Should a filament with a channel have to be on a marked dimmer?** It's counted at its channel's level
  on any outlet, and the example marks no dimmers. With every level capped at 50, the rig fits. If those
  outlets really are plain power, the lamps burn at full, and phase A carries over 33 A against 32. If
  they're dimmers that nobody marked, the example's move of front run lacks its `Patch` line.
- **Is the search for moves fast enough for the largest shows?** Its time grows with the overloaded cues,
  as well as with the square of the circuits. With one phase of the supply overloaded, 972 circuits in
  1,000 cues took about 9 s, and 1,944 in 1,500 cues took 113 s, though that rig is judged in 0.6 s on a
  supply that's large enough. The arena rig at 4,000 circuits took 82 s. Nothing is printed meanwhile.

The owner has already accepted these gaps, and each can still pass a rig that an electrician would fail:
- **A mistyped channel.** With front 2 on channel "01", the rig fits, and front 2 is listed as never lit.
- **Fades.** On 38 A, the first two cues fit. With both looks up at once, phase A carries 32.679 A
  against 30.400.
- **Voltage after the drop.** On 100 A, the mover passes on 330 of cable, where it gets under its 200 V.
- **A breaker that's too large for its cable.** On 100 A, front run passes with distro/1 at 100 A too.

## 2027-01-08, at 5232cab

A second look, where the first didn't. Two more small bugs were found, both in the advice. No wrong
verdict, panic or move that overloads anything was.

### What was tried
- Whether the advice is good, and not just safe, on 8,000 variants of the example. Where a rig with no
  drop got no move, every move or swap of a whole stage pin circuit was tried. Moves were also left out
  one at a time, and the advice was followed until it ran out, which never went round in a circle.
  Shuffling the paperwork changed no load, overload, drop or fault.
- A library caller that saves each of those rigs as JSON with its moves and trims made. The command read
  every one back, and found what had been foreseen. Verdicts also come back from JSON unchanged.
- Fields left out, blank or of the wrong kind. Numbers with exponents, quotes, commas or too many digits, a
  key repeated by an escape, a byte-order mark, and options repeated or cut short. None was misread.
- Rigs of 288 and 960 circuits in 500 cues, with dimmers, spare cables, many drops or every outlet
  overloaded, and 288 daisy chains of 10 fixtures. The slowest took 39 s, for 480 moves.

The cases below start from The Tempest at the Town Hall.

### Bug: a run that could move whole is split up if another run has to be
**Input.** Give the company switch 100 A, and mark distro/1, 2, 4, 5 and 6 as dimmers. Give distro/1 a
breaker of 8 A, and back run a bundle of 6.

**Right answer.** Move front run whole to distro/5, and back 1 to distro/6. The rig then fits. NOTES.md
says that a run is split up only if that does more good than moving runs whole, and that moves within a box
come first.

**What it did.** It moves front 1 alone to distro/5, and back 1 to distro/6. That leaves distro/1 at
6.806 A against 6.400, and `--trim` takes "3 masque" to 89%. Checking again after the moves finds no more.

With 15 A on distro/1, the split does cure it, but takes a lamp off its 75 of cable for nothing. Put back
run's bundle back to 3 there, and front run is moved whole.

### Bug: a lamp is moved to a dimmer that it shares with the cable that it left
**Input.** Give the company switch 100 A, mark distro/1 as a dimmer, and give front run a bundle of 6.
Take away front 2, and give front 1 a type like its own but of 1,500 W. Add this cable, so that distro/1
has a plug too many:

    {"name": "spare", "type": "12/3", "from": "distro/1", "length": 10}

**Right answer.** `No safe move was found that would help.`, as it says if distro/1 has 2 sockets. By rule 8
of NOTES.md, a dimmed circuit that moved has a dimmer of its own, and an empty cable counts as a circuit.
The ticket "Two channels on one dimmer hide an overload" applies that to a dimmer with too many plugs.

**What it did.** `Move front 1 from front twofer to spare`, which leaves it on distro/1 beside the emptied
front run. It needs no bad connection: leave out the spare, feed a box "pack" of two dimmers from distro/1,
and put front run in pack/1. Front 1 is then moved to pack/2. Neither move harms a load or a level.

### For the owner to decide
- **Should a move put never-lit lamps on an outlet that couldn't carry them?** On 100 A, mark distro/1, 2
  and 4 as dimmers, give distro/1 10 A, and take channel 3 out of "1 storm". The advice swaps front run and
  back run, patches channel 3 to distro/1, and says that the rig then fits. The back lamps were on a sound
  outlet. Bring them up now, as at a focus call, and they draw 13.612 A against 8.000.
- **Is it all right to miss a lone swap near the drop limit?** Take away back 2, distro/5 and distro/6,
  mark distro/1, 2 and 4 as dimmers, and make back run 210 long. Take channel 3 out of "1 storm", and have
  "2 island" set just 1 and 3 to 100. No move is found, and "3 masque" is trimmed to 89%. Yet the rig fits
  with front run and back run swapped, and back 1 loses 4.89% either way. At 205, that swap is suggested.
  NOTES.md allows a missed cure, but only puts it down to how several moves combine.
- **Should a blank channel be refused?** With `"channel": ""` on front 2, as a spreadsheet's empty cell
  might give, it's listed as never lit and the rig fits. With the field left out, it's always at full.
- **Should a move that isn't needed be left out?** With side run in a bundle of 6, two moves are listed,
  and the second alone makes the rig fit.
