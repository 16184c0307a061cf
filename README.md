# Touring Rig Power Check

Judges whether a touring lighting rig fits a venue's power. It adds up the load on every cable,
breaker and phase in each cue, and checks connectors, reduced ratings and voltage drop. The verdict
names the worst cue at each overload, and circuit moves that would help.

The verdict is for the head electrician to review, and is only as good as the crew's tables. Those in
examples/ are illustrations. The check has these limits:

- **Fades aren't checked,** only finished looks. A fade in which one look is up before the last is down
  can draw more than either, so list such a moment as a cue of its own.
- **Neutrals aren't checked,** only the three phases. Dimmers can load a neutral more than any phase.
- **Other kinds of supply aren't checked.** Each supply is taken to be some or all of a three-phase wye,
  with √3 times the voltage between phases, and to be independent of the venue's other supplies. Split
  phase, delta and transformers can't be described.
- It doesn't cover inrush, grounding, fault current, or whether a breaker is small enough to protect its
  cable.

## Run it

    stet build
    tmp/main examples/rig.json examples/town-hall.json

```text
The Tempest at Town Hall: DOES NOT FIT

Overloads
  Part            Phase    Amps   Limit  Worst cue  Limited by
  company switch  A      33.602  32.000  3 masque   40 A breaker at 80%

Moves that would help, singly or together
  Move front run from distro/1 to distro/5
    Eases company switch phase A

With every move made, the rig fits.
```

The same rig fits examples/opera-house.json as it is. `--all` lists the load on every part, and
`--json` prints the whole verdict as data. The exit code is 0 if the rig fits, 1 if it doesn't, and 2
if it can't be judged.

## Call it

The library is src/power/, and does no input or output. From a module in src/:

```stet
import json
import ./power/paperwork { Rig, Venue }
import ./power/suggestions
import ./power/verdict { judge }

// Returns the rig with every suggested move made.
pub fn replugged(rig_json: Str, venue_json: Str) -> Rig {
  rig = json.decode_strict<Rig>(rig_json)
  advice = judge(rig, json.decode_strict<Venue>(venue_json)).advice else return rig
  suggestions.apply(rig, advice.moves)
}
```

`judge` returns a `Verdict`, or fails with a `Mistake` that names the part or the cue at fault.

## The paperwork

Start from the files in examples/. Fields in brackets may be left out. Every part has a name of its
own, and each `from` names a supply, a cable, or an outlet as `BOX/OUTLET`.

| In the venue | Fields |
|-|-|
| the file | `name`, `ambient_c`, `supplies` |
| a supply | `name`, `volts_to_neutral`, `phases` (such as `"ABC"` or `"A"`), `breaker`, `socket`, [`sockets`: 1] |

| In the rig | Fields |
|-|-|
| the file | `name`, `tables`, `boxes`, `cables`, `fixtures`, `show` |
| a box | `name`, `from`, `plug`, `amps`, [`breaker`], `outlets` |
| an outlet | `name`, [`phases`: all of its box's], [`breaker`], `socket`, [`sockets`: 1], [`dimmer`: false] |
| a cable | `name`, `type`, `from`, `length`, [`bundle`: 1 cable], [`ambient_c`, for a spot that's hotter than the venue] |
| a fixture | `name`, `type`, `from`, [`channel`, without which it's always at full] |
| `show` | `tracking` (whether a channel that a cue leaves out holds its level, or goes to 0), `cues` |
| a cue | `name`, `levels` (0 to 100, by channel) |
| `tables` | `breaker_percent`, `max_drop_percent`, `connectors`, `deratings`, `cable_types`, `fixture_types` |
| a connector | `amps`, `phases` (the numbers of phases that it can be wired with) |
| a derating | `ambient_c` and `bundle`, each a list of steps with `up_to` and `percent`. The two percentages multiply |
| a cable type | `amps`, `ohms_per_1000` (of one conductor), `derating`, `plug`, `socket`, [`sockets`: 1] |
| a fixture type | `plug`, `watts`, `idle_watts`, `power_factor`, `min_volts`, `max_volts`, [`lamp_volts`], [`curve`] |

- Lengths may be in feet or meters, as long as `ohms_per_1000` uses the same unit.
- A twofer, an adapter or a daisy chain's link is a short cable. A multicable is one cable for each of
  its circuits, with `bundle` set.
- `curve` says how far the current has risen from idle to full, in percent, at evenly spaced levels.
  It's `[0, 100]` if left out, which is too low for a dimmed filament. `[100, 100]` is a switch.
- `lamp_volts` is a filament's rated voltage. Above that, it draws more current, not less.
- Mark each outlet that dims as a `dimmer`. An outlet that's set to constant power shouldn't be marked
  as a dimmer.
- A dimmer has one output, so all fixtures fed through it must have the same channel, or must all have
  none. That holds however many cables, twofers or boxes lie between, and whatever levels the cues give.
  Otherwise the paperwork is refused, and the message names the dimmer and two fixtures that disagree.
- One channel may drive several dimmers, and fixtures on plain power may share an outlet under different
  channels.
- A dimmed circuit moves only to a dimmer of its own. After a move, patch the channel to the new dimmer.

## What's proved, and what's only tested

Proved, for any tree of parts, with the ratings and the fixtures' currents that were worked out for it:

- Each load is counted exactly once at each part upstream of it, on each of its phases, and nowhere
  else.
- A rig doesn't pass if any part carries more than any of its ratings in any cue. Each such part and
  phase is reported, with its weakest rating and its worst cue, and nothing else is called an overload.
- In no cue is a fixture counted for less than it draws while dark, which isn't 0 if it has idle watts.
- No rig gets a verdict if two fixtures on one dimmer have different channels, or only one of them has
  a channel. That check refuses no other rig.
- Whichever of a plan's moves are made, in any order, each part outside the movable circuits is within
  its ratings or carries no more than it did, in every cue. And no circuit that moved shares a dimmer
  with another of the plan's circuits.

Only tested:

- Reading the paperwork, joining it into that tree, refusing its other mistakes, and what a refusal
  names.
- That each fixture follows its channel's levels. Tracking, dimming curves, filaments, derating,
  connectors and voltage drop.
- Grouping fixtures into circuits for a plan, and naming its moves. That the moves help, can be plugged
  in, and take no fixture past the limit for voltage drop. That they keep dimmed circuits on dimmers
  and others off them, pass over a dimmer that also has an empty cable, and leave a rig that can be
  judged.
- The report.

The tests compare verdicts, and every choice of suggested moves, with a plain model on made-up rigs.
test/arena.py runs the built command on 1,000 fixtures and 500 cues, which takes it about a second.
