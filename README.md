# Touring Rig Power Check

Judges whether a touring lighting rig fits a venue's power. It adds up the load on every cable,
breaker and phase in each cue, and checks connectors, reduced ratings and voltage drop. The verdict
names the worst cue at each overload, and circuit moves that would help. Where moves aren't enough, it
can say how far to trim each cue.

The verdict is for the head electrician to review, and is only as good as the crew's tables. Those in
examples/ are illustrations. The check has these limits:

- **Fades aren't checked,** only finished looks. A fade in which one look is up before the last is down
  can draw more than either, so list such a moment as a cue of its own.
- **Neutrals aren't checked,** only the three phases. Dimmers can load a neutral more than any phase.
- **Other kinds of supply aren't checked.** Each supply is taken to be some or all of a three-phase wye,
  with √3 times the voltage between phases, and to be independent of the venue's other supplies. Split
  phase, delta and transformers can't be described.
- Currents and each fixture's voltage range are checked at the supply's stated voltage. An electronic
  fixture at the end of a long run draws a little more than is counted, and may get less than its
  `min_volts`.
- It doesn't cover inrush, grounding, fault current, or whether a breaker is small enough to protect its
  cable.

## Run it

    stet build
    tmp/main examples/rig.json examples/town-hall.json

```text
The Tempest at Town Hall: DOES NOT FIT

Overloads
  Part            Phase    Amps   Limit  Worst cue  Limited by
  company switch  A      33.602  32.000  3 masque   40 A breaker at 80%

Moves that would help, singly or together
  Move front run from distro/1 to distro/5
    Eases company switch phase A

With every move made, the rig fits.
```

The same rig fits examples/opera-house.json as it is. `--all` lists the load on every part, and
`--json` prints the whole verdict as data. The exit code is 0 if the rig fits, 1 if it doesn't, and 2
if it can't be judged.

A move may add to a voltage drop that's already past the limit, so that a drop can't block the cure for
an overload. The advice lists the drops that would be left with every move made, as `drops_left`, and
the report adds the old figure to each that has risen, as in `(up from 5.17%)`.

A circuit that has a never-lit fixture moves or swaps only to where each part that newly feeds it could
carry that circuit alone, with all of its fixtures at full, as at a focus call. Other circuits and voltage
drop don't enter into that, and the verdict still counts such a fixture at idle.

A run is split only if it's too much for some part by itself, and no piece goes to a socket where the whole
run could safely go and do as much good. The advice is safe, but isn't always the best. It may miss a lone
swap that would cure the rig, as when a lamp is just under the drop limit, or list a move that the others
make needless.

## Trim the cues

`--trim` lists each cue that's still overloaded with every move made, in show order. With a 25 A
breaker at the Town Hall, it adds:

```text
Cues to trim with every move made
  1 storm: trim to 87%, for company switch phase A

After trimming, the rig fits.
```

- A trim is a whole percent from 1 to 99. Each level in the cue, set there or tracked in, is multiplied
  by it and rounded down, but a lit channel never goes below 1. It leaves alone the show's `protected`
  channels, and fixtures with no channel. In a tracking show, record it in its own cue only.
- Each cue gets the highest percent that overloads nothing, and names what one percent more would
  overload. If even 1% is too much, the line says `no trim is enough` for what's overloaded at 1%, and
  the cue stays as it is. Of several parts or phases, it names the first that `--all` would list with
  the moves made.
- If the dark state is overloaded, only `(dark)` is listed.
- Voltage drop and bad connections neither call for a trim nor prevent one. The report goes on to say
  whether the rig fits with every move and trim made, and which overloads and drops are left.
- The JSON gains `trimming`, with `cues`, `then_fits`, `overloads_left` and `drops_left`. Each of `cues`
  has `cue`, `percent` (left out if there's no trim), `part` and `phase`.
- If no cue is listed, nothing is added. The exit code is always about the rig as it was given.

## Check a range of cues

`--from CUE` and `--to CUE` name the first and last cue to check, in show order. Both are included, and
one that's left out is the show's own first or last.

    tmp/main examples/rig.json examples/town-hall.json --to "2 island"

```text
The Tempest at Town Hall, cues 1 storm to 2 island: FITS
```

- The verdict and the exit code are about the range and the dark state. So are the overloads, the drops,
  "All loads", the worst cues, the cues to trim, and what's said to fit or be left after moves or trims.
- Each cue has the levels that it has when the whole show is played, including those that track in.
- Moves are suggested only for the overloads that are listed, and never create or worsen an overload in
  any cue of the show. They may add to a drop that's already past the limit outside the range, which
  isn't listed. So check the whole show before it's played.
- Bad connections, "Never lit" and refusals of paperwork are as for the whole show.
- A name that isn't one of the show's cues is refused, `(dark)` included. So is a `--from` that comes after
  `--to`.
- With either option, the JSON gains `range`, with both `from` and `to`.

## Call it

The library is src/power/, and does no input or output. From a module in src/:

```stet
import json
import ./power/paperwork { Rig, Venue }
import ./power/suggestions
import ./power/verdict { judge }

// Returns the rig with every suggested move made.
pub fn replugged(rig_json: Str, venue_json: Str) -> Rig {
  rig = json.decode_strict<Rig>(rig_json)
  advice = judge(rig, json.decode_strict<Venue>(venue_json)).advice else return rig
  suggestions.apply(rig, advice.moves)
}
```

`judge` returns a `Verdict`, or fails with a `Mistake` that names the part, the cue, the channel or
the fixture type at fault.

`judge_with_trims` returns the same verdict with its `trimming`. `trims.apply(rig, chosen)` writes any
list of `Trim { cue, percent }` into the rig's cues, ready to be judged again. So with every move and
trim made, the rig is `trims.apply(verdict.with_moves_made(rig), trimming.trims())`.

Both take a range as a third argument, as in `judge(rig, venue, CueRange { to: "2 island" })`.
`CueRange` is in power/ranges.

## The paperwork

Start from the files in examples/. Fields in brackets may be left out. Every part has a name of its
own, and each `from` names a supply, a cable, or an outlet as `BOX/OUTLET`.

| In the venue | Fields |
|-|-|
| the file | `name`, `ambient_c`, `supplies` |
| a supply | `name`, `volts_to_neutral`, `phases` (such as `"ABC"` or `"A"`), `breaker`, `socket`, [`sockets`: 1] |

| In the rig | Fields |
|-|-|
| the file | `name`, `tables`, `boxes`, `cables`, `fixtures`, `show` |
| a box | `name`, `from`, `plug`, `amps`, [`breaker`], `outlets` |
| an outlet | `name`, [`phases`: all of its box's], [`breaker`], `socket`, [`sockets`: 1], [`dimmer`: false] |
| a cable | `name`, `type`, `from`, `length`, [`bundle`: 1 cable], [`ambient_c`, for a spot that's hotter than the venue] |
| a fixture | `name`, `type`, `from`, [`channel`, without which it's always at full] |
| `show` | `tracking` (whether a channel that a cue leaves out holds its level, or goes to 0), `cues`, [`protected`: channels that trims leave alone] |
| a cue | `name`, `levels` (0 to 100, by channel) |
| `tables` | `breaker_percent`, `max_drop_percent`, `connectors`, `deratings`, `cable_types`, `fixture_types` |
| a connector | `amps`, `phases` (the numbers of phases that it can be wired with) |
| a derating | `ambient_c` and `bundle`, each a list of steps with `up_to` and `percent`. The two percentages multiply |
| a cable type | `amps`, `ohms_per_1000` (of one conductor), `derating`, `plug`, `socket`, [`sockets`: 1] |
| a fixture type | `plug`, `watts`, `idle_watts`, `power_factor`, `min_volts`, `max_volts`, [`lamp_volts`], [`curve`] |

- Lengths may be in feet or meters, as long as `ohms_per_1000` uses the same unit.
- A twofer, an adapter or a daisy chain's link is a short cable. A multicable is one cable for each of
  its circuits, with `bundle` set.
- `curve` says how far the current has risen from idle to full, in percent, at evenly spaced levels.
  `[0, 100]` is a straight line, and `[100, 100]` is a switch.
- `lamp_volts` is a filament's rated voltage. Above that, it draws more current, not less.
- A type that has `lamp_volts` needs a `curve`, since a straight line is too low for a dimmed filament.
  Otherwise the paperwork is refused, even if no fixture uses that type. Any other type's curve is
  `[0, 100]` if it's left out.
- A fixture whose `channel` is empty or only spaces is refused by name, even if a cue sets that channel.
  A channel that's left out or null means always at full.
- **A mistyped channel on a fixture is only listed as never lit,** unless it breaks another rule here.
  That fixture is counted at idle, and the rig may pass, so read the report's "Never lit".
- A `protected` channel that no fixture has, or that's listed twice, is refused, with or without `--trim`.
- Mark each outlet that dims as a `dimmer`. An outlet that's set to constant power shouldn't be marked
  as a dimmer.
- A dimmer has one output, so all fixtures fed through it must have the same channel, or must all have
  none. That holds however many cables, twofers or boxes lie between, and whatever levels the cues give.
  Otherwise the paperwork is refused, and the message names the dimmer and two fixtures that disagree.
- One channel may drive several dimmers, and fixtures on plain power may share an outlet under different
  channels.
- A dimmed circuit moves only to a dimmer of its own. Under the move, the report has a line for each
  dimmer that will feed the circuit and didn't before: `Patch channel 1 to distro/5`, or
  `Set distro/5 to full` if its fixtures have no channel. The move is safe only if you follow them. In
  the verdict they're the move's `patches`, each with a `dimmer`, and a `channel` if there is one.

## What's proved, and what's only tested

Proved of every verdict that `judge` returns, for any rig, venue and range:

- **It checks just the dark state and the cues in the range,** or every cue if there's no range. Each has
  the levels that it has when the whole show is played. There's no verdict if an end of the range is
  unknown, or they're out of order. What's said below of fitting, overloads, drops, worst cues and cues to
  trim is about the checked cues, unless it names the whole show.
- **It's about the crew's own rig.** Each part in the paperwork is there once, hangs on its `from`, and
  has its own phases, voltage, connectors, dimmer mark and reduced ratings. So there's no verdict if two
  parts share a name, a `from` is unknown or a feed loops. Nor is there if two cues share a name, or a
  cue sets a channel that no fixture has, or a protected channel is unknown or repeated.
- **Each load is counted exactly once** at each part upstream of it, on each of its phases, and nowhere
  else. Each fixture follows its own channel's levels, with or without tracking. In no cue is it counted
  for less than it draws while dark, which isn't 0 if it has idle watts.
- **A rig fits just when** it has no overload, no bad connection and no fixture that loses too much
  voltage, in any checked cue.
- **Every overload is reported:** each part and phase that carries more than any of its ratings, with
  its weakest rating and its worst cue. Nothing else is called an overload. "All loads" gives the
  same for every part and phase that carries current.
- **Every part with a bad connection is named:** a plug that doesn't fit its socket or its number of
  phases, too many plugs, a phase that doesn't reach it, or the wrong voltage before any drop. Each
  listed fault is real.
- **Every fixture that loses too much voltage is named,** with its worst cue and its loss, and no other.
- **No rig gets a verdict if two fixtures on one dimmer disagree,** by having different channels, or
  only one having a channel. That check refuses no other rig.
- **No rig gets a verdict if a fixture's channel is blank.** That check refuses no other rig.
- **No rig gets a verdict if a fixture type has `lamp_volts` and no `curve`.** That check refuses no
  other rig.

Proved of the suggested moves, whichever of them the crew makes. These assume that the crew follows each
move's patches, and that the rig can still be judged afterward, which is only tested.

- **No move creates an overload or makes one worse.** In every cue of the whole show, each part is within
  its ratings, or carries no more than it did. A cable or a fixture that changes phase may take an
  overload of its own along.
- **No move takes never-lit fixtures to a part that's too weak for them.** If no cue of the whole show
  lights one of a circuit's fixtures, each part that newly feeds the circuit could carry it alone at full.
- **A dimmed circuit moves only to a dimmer,** which feeds no fixture outside that circuit. A circuit on
  plain power moves only to plain power.
- **The patches keep each fixture on its own channel.** Each dimmer that newly feeds a fixture has a
  patch. Each patch has the channel of the fixtures on its dimmer, or none if they have none.
- **No move puts a plug behind a listed bad connection** that it wasn't behind already, or on a phase
  that doesn't reach its new socket. Each move names the socket that the plug is really in.
- **The advice is right about the rig with every move made:** whether it fits, which overloads are
  left, and which fixtures still lose too much voltage, with the worst cue and the loss of each.

Proved of trims, for any rig, venue and range. The cues to trim are for the rig with every move made. As
with moves, it's only tested that the rig can still be judged after any choice of trims.

- **Asking for trims changes nothing else in the verdict.**
- **Each trim is just enough.** A listed cue has no overload at its percent or lower, and has one at any
  higher percent, however the other cues are trimmed. One with no percent is overloaded however it's
  trimmed.
- **Every checked cue that's overloaded is listed,** unless `(dark)` is. No other cue is listed.
- **The part and phase that a line names are overloaded** at one percent more, or at 1% if there's no
  trim.
- **Writing trims in gives each trimmed cue exactly its trimmed levels,** and changes no level in any
  other cue of the whole show, tracking or not. It never raises a level, puts out a lit channel or changes
  a protected one. The cues' names and order, the tracking and the rest of the rig stay as they were. It's
  refused only for a cue that the show lacks, or that's trimmed twice.
- **What's said to be left is right about the rig with every move and trim made:** whether it fits, which
  overloads are left, and which fixtures still lose too much voltage.

Where the proofs stop:

- **They trust the paperwork's dimmer marks.** An outlet that isn't marked `dimmer` counts as plain power,
  so a move to or from it gets no patch and no dimmer of its own. A fixture there is still counted at its
  channel's level, even a filament that would burn at full.
- **They trust the formulas** for current, derating and voltage drop. The code is proved to follow them,
  but they may not match a real lamp or cable. A fixture without `lamp_volts` is also proved to be counted
  for at least its idle watts, and at full for all of its watts.
- **They say nothing of a call that panics,** as one would if a sum overflowed.

Only tested:

- Reading the command's options and the JSON, and refusing unknown or repeated fields and numbers that are
  out of range.
- That sound paperwork gets a verdict, before or after any moves or trims, and what a refusal names.
- That each of a part's faults is listed when it has several, that the first of two cues that tie is
  named, the words under "Limited by", and the fixtures that are never lit.
- That moves are found, help, and say what they ease and whether they stay at their box. That they go to
  free sockets, take no fixture past the limit for voltage drop, and pass over a dimmer that has a second
  socket or an empty cable, including one that the move empties.
- That a sound run is never split, and that no piece is moved where its whole run would do as well.
- That moves are only for the overloads in the range, and the names in the verdict's `range`.
- That a move has no patch that it doesn't need, and the order of its patches.
- That the cues to trim are in show order, each once, that `(dark)` is listed alone, and that the part
  and phase that are named come first in "All loads".
- The report, including the old figure beside a drop that has risen, the JSON that's printed, and the
  exit codes.

The tests compare verdicts, trims and every choice of suggested moves with a plain model on made-up rigs.
Those have dimmers, curves, filaments, three-phase fixtures and every kind of bad connection.
test/arena.py runs the built command on 1,000 fixtures and 500 cues, which takes it about a second.
Trimming all 500 takes under a second more. A range takes about as long as the whole show.
test/daisy_chains.py runs it on two overloaded chains of 300 fixtures, which takes a few. The search for
moves tries every pair of circuits in every overloaded cue, so 4,000 circuits in 500 cues, or 2,000 in
1,500, can take a minute or two. One overloaded chain of 1,000 fixtures in 500 cues can take a few.
Where 400 runs have to move whole and 100 have to be split, the search takes over half a minute.
