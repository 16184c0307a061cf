# Touring Rig Power Check

Each theater on a tour offers a lighting crew different power. This program tells the crew whether their
rig fits a venue before they plug it in. It adds up the load on every cable, breaker and phase in each cue,
and checks connectors, reduced ratings and voltage drop. Its verdict names the worst cue at each overload,
and suggests circuit moves that would help. Where moves aren't enough, it can say how far to trim each cue.

The verdict is for the head electrician to review, and is only as good as the crew's tables. Those in
examples/ are illustrations. Read [What it doesn't check](#what-it-doesnt-check) before you rely on it.

## Run it

Build the command, and give it two files. The first describes the rig, and the second the venue.

    stet build
    tmp/main examples/rig.json examples/town-hall.json

```text
The Tempest at Town Hall: DOES NOT FIT

Overloads
  Part            Phase    Amps   Limit  Worst cue  Limited by
  company switch  A      33.602  32.000  3 masque   40 A breaker at 80%

Moves that would help, singly or together
  Move front run from distro/1 to distro/5
    Eases company switch phase A

With every move made, the rig fits.
```

The same rig fits examples/opera-house.json as it is. Add `--all` to list the load on every part, or
`--json` to print the whole verdict as data. The exit code is 0 if the rig fits, 1 if it doesn't, and 2
if it can't be judged. To describe a rig of your own, see [The paperwork](#the-paperwork).

## What it doesn't check

- **Fades aren't checked,** only finished looks. A fade in which one look is up before the last is down
  can draw more than either, so list such a moment as a cue of its own.
- **Neutrals aren't checked,** only the three phases. Dimmers can load a neutral more than any phase.
- **Other kinds of supply aren't checked.** Each supply is taken to be some or all of a three-phase wye,
  with √3 times the voltage between phases, and to be independent of the venue's other supplies. Split
  phase, delta and transformers can't be described.
- Currents and each fixture's voltage range are checked at the supply's stated voltage. An electronic
  fixture at the end of a long run draws a little more than is counted, and may get less than its
  `min_volts`.
- It doesn't cover inrush, grounding, fault current, or whether a breaker is small enough to protect its
  cable.

## The words used here

- A **part** is a supply, a cable, a distribution box, one of a box's outlets, or a fixture.
- A **run** is a cable or a fixture that plugs into an outlet or a supply, with all the cables and fixtures
  that it feeds. A cable that feeds a box isn't in any run, and a run may plug into its end too. In the
  example, front run, its twofer and their two lamps are one run.
- A **piece** is a cable or a fixture further down a run, with all that it feeds, such as one lamp on a
  twofer. To **split** a run is to plug a piece of it in somewhere else.
- A **circuit** is what moves with one plug, so it's either a whole run or a piece.
- A run is **overfull** if one of its cables, in some cue, carries more than that cable or a part upstream
  of it could carry with nothing else on. A run that has fixtures and isn't overfull is **sound**.
- A **patch** tells a dimmer which channel to follow.
- The **dark state** comes before the first cue, with every channel at 0. It's always checked, as the cue
  `(dark)`, since some fixtures draw power while they're dark.
- A fixture is **never lit** if no cue brings its channel above 0. It's listed and counted at idle, and
  doesn't stop a rig from passing.
- The **worst cue** is the one in which a phase of a part carries most, or a fixture loses most voltage. Of
  cues that tie, the first is named.

## The suggested moves

Moves are suggested only for overloads. Each takes a circuit to a free socket, or swaps two circuits. Boxes
and their feeds stay put. It's safe to make only some of the moves.

- **A dimmed circuit moves only to a dimmer of its own,** and no other circuit moves to a dimmer. Under the
  move, the report has a line for each dimmer that will feed the circuit and didn't before. It says
  `Patch channel 1 to distro/5`, or `Set distro/5 to full` if the fixtures have no channel. The move is safe
  only if you follow those lines. In the verdict they're the move's `patches`, each with a `dimmer`, and a
  `channel` if there is one.
- **A run is split only if it's overfull.** No piece goes to a socket where the whole run could safely go
  and remove as much overload.
- **A never-lit fixture may still be brought up,** as at a focus call. So its circuit moves or swaps only to
  where each part that newly feeds it could carry that circuit alone, with all of its fixtures at full.
  Other circuits and voltage drop don't enter into that, and the verdict still counts the fixture at idle.
- **A move may add to a voltage drop that's already past the limit,** so that a drop can't block the cure for
  an overload. The advice lists the drops that would be left with every move made, as `drops_left`. The
  report adds the old figure to each that has risen, as in `(up from 5.17%)`.
- **The advice is safe, but isn't always the best.** The search is greedy, so it can miss a cure. It may
  even miss a lone swap that would cure the rig, as when a lamp is just under the drop limit. It may also
  list a move that the others make needless.

## Trim the cues

`--trim` lists each cue that's still overloaded with every move made, in show order. The Village Hall has
only a 25 A breaker, so moves aren't enough there.

    tmp/main examples/rig.json examples/village-hall.json --trim

```text
The Tempest at Village Hall: DOES NOT FIT

Overloads
  Part            Phase    Amps   Limit  Worst cue  Limited by
  company switch  A      33.602  20.000  3 masque   25 A breaker at 80%
  company switch  B      20.971  20.000  1 storm    25 A breaker at 80%

Moves that would help, singly or together
  Move front run from distro/1 to distro/5
    Eases company switch phase A

Overloads left with every move made
  Part            Phase    Amps   Limit  Worst cue  Limited by
  company switch  A      20.971  20.000  1 storm    25 A breaker at 80%
  company switch  B      20.971  20.000  1 storm    25 A breaker at 80%

Cues to trim with every move made
  1 storm: trim to 87%, for company switch phase A

After trimming, the rig fits.
```

- A trim is a whole percent from 1 to 99. Each level in the cue, set there or tracked in, is multiplied
  by it and rounded down, but a lit channel never goes below 1. It leaves alone the show's `protected`
  channels, and fixtures with no channel. In a tracking show, record it in its own cue only.
- Each cue gets the highest percent that overloads nothing, and names what one percent more would
  overload. If even 1% is too much, the line says `no trim is enough` for what's overloaded at 1%, and
  the cue stays as it is. Of several parts or phases, it names the first that `--all` would list with
  the moves made.
- If the dark state is overloaded, only `(dark)` is listed.
- Voltage drop and bad connections neither call for a trim nor prevent one. The report goes on to say
  whether the rig fits with every move and trim made, and which overloads and drops are left.
- The JSON gains `trimming`, with `cues`, `then_fits`, `overloads_left` and `drops_left`. Each of `cues`
  has `cue`, `percent` (left out if there's no trim), `part` and `phase`.
- If no cue is listed, nothing is added. The exit code is always about the rig as it was given.

## Check a range of cues

`--from CUE` and `--to CUE` name the first and last cue to check, in show order. Both are included, and
one that's left out is the show's own first or last.

    tmp/main examples/rig.json examples/town-hall.json --to "2 island"

```text
The Tempest at Town Hall, cues 1 storm to 2 island: FITS
```

- The verdict and the exit code are about the range and the dark state. So are the overloads, the drops,
  "All loads", the worst cues, the cues to trim, and what's said to fit or be left after moves or trims.
- Each cue has the levels that it has when the whole show is played, including those that track in.
- Moves are suggested only for the overloads that are listed, and never create or worsen an overload in
  any cue of the show. They may add to a drop that's already past the limit outside the range, which
  isn't listed. So check the whole show before it's played.
- Bad connections, "Never lit" and refusals of paperwork are as for the whole show.
- A name that isn't one of the show's cues is refused, `(dark)` included. So is a `--from` that comes after
  `--to`.
- With either option, the JSON gains `range`, with both `from` and `to`.

## Call it

The library is src/power/, and does no input or output. A module in src/ can call it like this:

```stet
import json
import ./power/paperwork { Rig, Venue }
import ./power/suggestions
import ./power/verdict { judge }

// Returns the rig with every suggested move made.
pub fn replugged(rig_json: Str, venue_json: Str) -> Rig {
  rig = json.decode_strict<Rig>(rig_json)
  advice = judge(rig, json.decode_strict<Venue>(venue_json)).advice else return rig
  suggestions.apply(rig, advice.moves)
}
```

`judge` returns a `Verdict`, or fails with a `Mistake` that names the part, the cue, the channel or
the fixture type at fault.

`judge_with_trims` returns the same verdict with its `trimming`. `trims.apply(rig, chosen)` writes any
list of `Trim { cue, percent }` into the rig's cues, ready to be judged again. It refuses a trim for
`(dark)` or any other cue that the show lacks, and two trims for one cue. With every move and trim made,
the rig is `trims.apply(verdict.with_moves_made(rig), trimming.trims())`.

`judge` and `judge_with_trims` take a range as a third argument, as in
`judge(rig, venue, CueRange { to: "2 island" })`. `CueRange` is in power/ranges.

## The paperwork

Start from the files in examples/. Fields in brackets may be left out. Every part has a name of its
own, and each `from` names a supply, a cable, or an outlet as `BOX/OUTLET`.

| In the venue | Fields |
|-|-|
| the file | `name`, `ambient_c`, `supplies` |
| a supply | `name`, `volts_to_neutral`, `phases` (such as `"ABC"` or `"A"`), `breaker`, `socket`, [`sockets`: 1] |

| In the rig | Fields |
|-|-|
| the file | `name`, `tables`, `boxes`, `cables`, `fixtures`, `show` |
| a box | `name`, `from`, `plug`, `amps`, [`breaker`], `outlets` |
| an outlet | `name`, [`phases`: all of its box's], [`breaker`], `socket`, [`sockets`: 1], [`dimmer`: false] |
| a cable | `name`, `type`, `from`, `length`, [`bundle`: 1 cable], [`ambient_c`, for a spot that's hotter than the venue] |
| a fixture | `name`, `type`, `from`, [`channel`, without which it's always at full] |
| `show` | `tracking` (whether a channel that a cue leaves out holds its level, or goes to 0), `cues`, [`protected`: channels that trims leave alone] |
| a cue | `name`, `levels` (0 to 100, by channel) |
| `tables` | `breaker_percent`, `max_drop_percent`, `connectors`, `deratings`, `cable_types`, `fixture_types` |
| a connector | `amps`, `phases` (the numbers of phases that it can be wired with) |
| a derating | `ambient_c` and `bundle`, each a list of steps with `up_to` and `percent`. The two percentages multiply |
| a cable type | `amps`, `ohms_per_1000` (of one conductor), `derating`, `plug`, `socket`, [`sockets`: 1] |
| a fixture type | `plug`, `watts`, `idle_watts`, `power_factor`, `min_volts`, `max_volts`, [`lamp_volts`], [`curve`] |

- Lengths may be in feet or meters, as long as `ohms_per_1000` uses the same unit.
- A twofer, an adapter or a daisy chain's link is a short cable. A multicable is one cable for each of
  its circuits, with `bundle` set.
- `curve` says how far the current has risen from idle to full, in percent, at evenly spaced levels.
  `[0, 100]` is a straight line, and `[100, 100]` is a switch.
- `lamp_volts` is a filament's rated voltage. Above that, it draws more current, not less.
- A type that has `lamp_volts` needs a `curve`, since a straight line is too low for a dimmed filament.
  Otherwise the paperwork is refused, even if no fixture uses that type. Any other type's curve is
  `[0, 100]` if it's left out.
- A fixture whose `channel` is empty or only spaces is refused by name, even if a cue sets that channel.
  A channel that's left out or null means always at full.
- **A mistyped channel on a fixture is only listed as never lit,** unless it breaks another rule here.
  That fixture is counted at idle, and the rig may pass, so read the report's "Never lit".
- A `protected` channel that no fixture has, or that's listed twice, is refused, with or without `--trim`.
- Mark each outlet that dims as a `dimmer`. An outlet that's set to constant power shouldn't be marked
  as a dimmer.
- A dimmer has one output, so all fixtures fed through it must have the same channel, or must all have
  none. That holds however many cables, twofers or boxes lie between, and whatever levels the cues give.
  Otherwise the paperwork is refused, and the message names the dimmer and two fixtures that disagree.
- One channel may drive several dimmers, and fixtures on plain power may share an outlet under different
  channels.

## How long it takes

A rig of 1,000 fixtures in 500 cues takes about a second, and trimming all 500 takes about a second more.
A range takes about as long as the whole show. Two overloaded daisy chains of 300 fixtures take a few
seconds. test/arena.py and test/daisy_chains.py run those rigs.

The search for moves tries every pair of circuits in every overloaded cue, so some rigs take much longer:

- A rig in which 400 runs have to move whole and 100 have to be split takes about half a minute.
- One of 4,000 circuits in 500 cues, or 2,000 in 1,500, can take a minute or two.
- One overloaded chain of 1,000 fixtures in 500 cues can take a few minutes.

## What's proved, and what's only tested

`stet prove` checks the proofs, which cover every rig, within the limits under "Where the proofs stop".
What's only tested has been tried on examples and on made-up rigs, by `stet test --scripts`.

### Proved of the verdict

These hold of every verdict that `judge` returns, for any rig, venue and range.

- **It checks just the dark state and the cues in the range,** or every cue if there's no range. Each has
  the levels that it has when the whole show is played. There's no verdict if an end of the range is
  unknown, or they're out of order. What's said below of fitting, overloads, drops, worst cues and cues to
  trim is about the checked cues, unless it names the whole show.
- **It's about the crew's own rig.** Each part in the paperwork is there once, hangs on its `from`, and
  has its own phases, voltage, connectors, dimmer mark and reduced ratings. So there's no verdict if two
  parts share a name, a `from` is unknown or a feed loops. Nor is there if two cues share a name, or a
  cue sets a channel that no fixture has, or a protected channel is unknown or repeated.
- **Each load is counted exactly once** at each part upstream of it, on each of its phases, and nowhere
  else. Each fixture follows its own channel's levels, with or without tracking. In no cue is it counted
  for less than it draws while dark, which isn't 0 if it has idle watts.
- **A rig fits just when** it has no overload, no bad connection and no fixture that loses too much
  voltage, in any checked cue.
- **Every overload is reported:** each part and phase that carries more than any of its ratings, with
  its weakest rating and its worst cue. Nothing else is called an overload. "All loads" gives the
  same for every part and phase that carries current.
- **Every part with a bad connection is named:** a plug that doesn't fit its socket or its number of
  phases, too many plugs, a phase that doesn't reach it, or the wrong voltage before any drop. Each
  listed fault is real.
- **Every fixture that loses too much voltage is named,** with its worst cue and its loss, and no other.
- **No rig gets a verdict if two fixtures on one dimmer disagree,** by having different channels, or
  only one having a channel. That check refuses no other rig.
- **No rig gets a verdict if a fixture's channel is blank.** That check refuses no other rig.
- **No rig gets a verdict if a fixture type has `lamp_volts` and no `curve`.** That check refuses no
  other rig.

### Proved of the moves

These hold whichever of the suggested moves the crew makes. They assume that the crew follows each
move's patches, and that the rig can still be judged afterward, which is only tested.

- **No move creates an overload or makes one worse.** In every cue of the whole show, each part is within
  its ratings, or carries no more than it did. A cable or a fixture that changes phase may take an
  overload of its own along.
- **No move takes never-lit fixtures to a part that's too weak for them.** If no cue of the whole show
  lights one of a circuit's fixtures, each part that newly feeds the circuit could carry it alone at full.
- **A dimmed circuit moves only to a dimmer,** which feeds no fixture outside that circuit. A circuit on
  plain power moves only to plain power.
- **The patches keep each fixture on its own channel.** Each dimmer that newly feeds a fixture has a
  patch. Each patch has the channel of the fixtures on its dimmer, or none if they have none.
- **No move puts a plug behind a listed bad connection** that it wasn't behind already, or on a phase
  that doesn't reach its new socket. Each move names the socket that the plug is really in.
- **The advice is right about the rig with every move made:** whether it fits, which overloads are
  left, and which fixtures still lose too much voltage, with the worst cue and the loss of each.

### Proved of the trims

These hold for any rig, venue and range. The cues to trim are for the rig with every move made. As
with moves, it's only tested that the rig can still be judged after any choice of trims.

- **Asking for trims changes nothing else in the verdict.**
- **Each trim is just enough.** A listed cue has no overload at its percent or lower, and has one at any
  higher percent, however the other cues are trimmed. One with no percent is overloaded however it's
  trimmed.
- **Every checked cue that's overloaded is listed,** unless `(dark)` is. No other cue is listed.
- **The part and phase that a line names are overloaded** at one percent more, or at 1% if there's no
  trim.
- **Writing trims in gives each trimmed cue exactly its trimmed levels,** and changes no level in any
  other cue of the whole show, tracking or not. It never raises a level, puts out a lit channel or changes
  a protected one. The cues' names and order, the tracking and the rest of the rig stay as they were. It's
  refused only for a cue that the show lacks, or that's trimmed twice.
- **What's said to be left is right about the rig with every move and trim made:** whether it fits, which
  overloads are left, and which fixtures still lose too much voltage.

### Where the proofs stop

- **They trust the paperwork's dimmer marks.** An outlet that isn't marked `dimmer` counts as plain power,
  so a move to or from it gets no patch and no dimmer of its own. A fixture there is still counted at its
  channel's level, even a filament that would burn at full.
- **They trust the formulas** for current, derating and voltage drop. The code is proved to follow them,
  but they may not match a real lamp or cable. A fixture without `lamp_volts` is also proved to be counted
  for at least its idle watts, and at full for all of its watts.
- **They say nothing of a call that panics,** as one would if a sum overflowed.

### Only tested

- The command reads its options and the JSON, and refuses unknown or repeated fields and numbers that are
  out of range.
- Valid paperwork gets a verdict, before or after any moves or trims, and a refusal names what's at fault.
- Each of a part's faults is listed when it has several, and the first of two cues that tie is named. The
  words under "Limited by" and the list of fixtures that are never lit are right.
- Moves are found, they help, and they say what they ease and whether they stay at their box. They go to
  free sockets, take no fixture past the limit for voltage drop, and pass over a dimmer that has a second
  socket or an empty cable, including one that the move empties.
- A sound run is never split, and no piece is moved where its whole run would do as well.
- Moves are only for the overloads in the range, and the verdict's `range` names the right cues.
- A move has no patch that it doesn't need, and its patches are in order.
- The cues to trim are in show order, each once, and `(dark)` is listed alone. The part and phase that are
  named come first in "All loads".
- The report, the JSON that's printed and the exit codes match the verdict. That includes the old figure
  beside a drop that has risen.

The tests compare verdicts, trims and every choice of suggested moves with a plain model on made-up rigs.
Those have dimmers, curves, filaments, three-phase fixtures and every kind of bad connection.
