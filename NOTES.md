# Notes

## Open questions
There are none.

## Rules that must always hold
The checked cues are the dark state and the range that's asked for, or the whole show if none is. Each is
judged at the levels that it has when the whole show is played.

1. Every connected load is counted exactly once at each point upstream, on each phase that it uses,
   and nowhere else. A fixture that draws power while dark is counted while dark.
2. A circuit is limited by its weakest part. No rig passes if, in a checked cue, any breaker, cable,
   connector or box carries more than its reduced rating, or a fixture loses too much voltage. Every such
   overload and drop is reported, with its worst checked cue.
3. No rig passes with a plug that can't be plugged in, or a fixture that's fed the wrong voltage.
4. No verdict rests on a guess, and no load vanishes. Paperwork is refused if a name or a field is unknown
   or repeated, a feed goes round in a loop, a channel is blank, a filament has no curve, or fixtures on
   one dimmer could be counted at different levels.
5. Whichever of the suggested moves are made, none creates an overload or makes one worse in any cue of
   the whole show, whatever range is checked. None takes never-lit fixtures to a part too weak for their
   circuit at full.
6. Whichever of the suggested moves are made, the rig can still be judged, and each dimmed circuit that
   moved has a dimmer of its own. If the crew follows a move's lines, each dimmer that newly feeds a
   fixture follows that fixture's own channel, or is at full if it has none.
7. With every move made, a trimmed cue overloads nothing, whichever other trims are made, and one
   percent more would overload something. No checked cue that's overloaded goes unlisted, unless
   `(dark)` is listed.
8. A trim changes no level in any other cue, tracking or not. It never raises a level, puts out a lit
   channel or changes a protected one.
9. What's said to be left after the moves, or after the moves and trims, is exactly what the crew would
   get by making them all and checking the same cues again.

## Other rules
These are the ones that SPEC.md and README.md don't give.

### Loads and drops
- A load that equals its limit passes. Each fixture's current rounds up to a milliamp, and each limit
  rounds down.
- Currents on a phase add by size, not as phasors, which can only overstate them.
- The voltage between phases is rounded to the nearest volt.
- Each cable's drop is twice its resistance times its phase's current. That overstates it for a
  balanced feeder. A fixture is judged by its worst phase, and no drop is shown as more than 100%.
- A cable is derated by the nearest step at or above its heat or bundle. If there's none, the
  paperwork is refused.
- A plug fits only a socket of the same name. A load behind a wrong connection is still counted.
- An outlet on a phase that doesn't reach its box is a fault only if something is plugged into it.

### Moves
- A move keeps the connector, the voltage and the number of phases. Moves within a box come first.
- A move says that it eases only overloads in the checked cues.
- No move uses a socket or current that another frees, so checking again after the moves may find more.
- A move takes no fixture past the drop limit, in the checked cues or in the show as a whole. So one
  that's past it only outside the range is still kept within it in the range.
- A part that feeds a never-lit circuit already doesn't have to carry it at full, even if the move puts
  it on another phase there.
- A dimmer is a circuit's own only if it has one socket all the way down, and neither it nor a dimmer
  upstream of it feeds another circuit, even one on the same channel. An empty cable counts as a circuit
  there, even if it's the move that empties it.
- A move's patches follow the order of its plugs, and for one plug, the dimmer nearest the supply comes
  first. A circuit with no fixtures gets none.
- A sound run isn't split to balance the phases, whatever empty cables or never-lit lamps hang on it, but
  its spare cable may take another run's plug. Whether a run is overfull, or a cable is spare, goes by the
  whole show.
- Runs are split only if that does more good than moving them whole. When a whole run is tried at a piece's
  socket, by a move or a swap, that replaces every move to or from the run, and has to be safe beside the
  rest.
- A move's good is the overload that it removes, added up over every part, phase and checked cue. Voltage
  drop doesn't weigh in it, so a run that's already past the drop limit may move whole, where splitting it
  would cure that too.

### Paperwork
- Numbers outside these ranges are refused: 10 to 1,000 V, up to 100,000 A, 1,000,000 W, a length of
  100,000 and 1,000 ohms per 1,000, and a power factor of 0.1 to 1.
- A number with too many decimal places is refused, not rounded. Watts may have 1, lengths and the drop
  limit 2, amps and power factors 3, and ohms 4. Other numbers are whole.
- Tabs, line breaks and Unicode's other spaces make a channel blank too.
- A `curve` that's null counts as left out.
- Of several mistakes that `judge` finds, it names the first in this order: a blank channel, a cue, a
  protected channel, a missing curve, a part that the tables don't cover, a part's name or feed, a dimmer
  with two channels, and the range. Of several blank channels it names the first fixture, and of two
  unknown ends of a range, the first.
- When trims are written into a tracking show, a cue gains a level only for a channel that would
  otherwise track in at the wrong one. So the cue after a trim sets its levels back.
