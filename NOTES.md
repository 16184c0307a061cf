# Notes

## Open questions
- Should curing a voltage drop count when a whole run is weighed against a piece of it? Only overloads
  do. So a run that's already past the drop limit may move whole, where splitting it would cure that too.

## Rules that must always hold
The checked cues are the dark state and the range that's asked for, or the whole show if none is.

1. Every connected load is counted exactly once at each point upstream, on each phase that it uses,
   and nowhere else.
2. A fixture that draws power while dark is counted while dark.
3. A circuit is limited by its weakest part: no rig passes if any breaker, cable, connector or box
   carries more than its reduced rating in any checked cue.
4. The cue that's named at an overload is the worst checked one there.
5. A suggested move never creates an overload in any cue, and never makes one worse, whichever of
   the other suggested moves are made. That goes for the whole show, whatever range is checked.
6. No rig passes with a plug that can't be plugged in, or a fixture that's fed the wrong voltage or
   loses too much of it on the way in a checked cue.
7. No load vanishes because a name or a field is unknown or repeated, or because its feed goes round
   in a loop. Such paperwork is refused.
8. Whichever of the suggested moves are made, the rig can still be judged, and each dimmed circuit
   that moved has a dimmer of its own.
9. No rig gets a verdict while fixtures on one dimmer are counted at different levels.
10. No rig gets a verdict that rests on a guessed curve for a filament.
11. If the crew makes a move and follows its lines, each dimmer that newly feeds a fixture follows that
    fixture's own channel, or is at full if it has none.
12. The drops that the advice says are left are exactly those that the crew would get by making every
    move and checking the same cues again.
13. With every move made, a trimmed cue overloads nothing, whichever other trims are made, and one
    percent more would overload something. No checked cue that's overloaded goes unlisted, unless
    `(dark)` is listed.
14. A trim changes no level in any other cue, tracking or not. It never raises a level, puts out a lit
    channel or changes a protected one.
15. What's said to be left after trimming is exactly what the crew would get by making every move and
    trim and checking the same cues again.
16. Each cue in a range is judged at the levels that it has when the whole show is played.
17. Every overload and drop in a range is reported, with its worst cue there.
18. No rig with a blank channel gets a verdict.
19. No move takes never-lit fixtures to a part too weak for their circuit at full.

## Other rules
- The state before the first cue is checked too, as the cue `(dark)`. Of cues that tie, the first is
  named.
- A fixture that's never lit is listed and counted at idle, and doesn't stop a rig from passing.
- A load that equals its limit passes. Each fixture's current rounds up to a milliamp, and each limit
  rounds down.
- Currents on a phase add by size, not as phasors, which can only overstate them.
- The voltage between phases is rounded to the nearest volt.
- Each cable's drop is twice its resistance times its phase's current. That overstates it for a
  balanced feeder. A fixture is judged by its worst phase, and no drop is shown as more than 100%.
- A cable is derated by the nearest step at or above its heat or bundle. If there's none, the
  paperwork is refused.
- A plug fits only a socket of the same name. A load behind a wrong connection is still counted.
- An outlet on a phase that doesn't reach its box is a fault only if something is plugged into it.
- Moves are suggested only for overloads in the checked cues, and say that they ease only those. Each
  takes a cable or a fixture to a free socket, or swaps two, keeping the connector, the voltage and the
  number of phases. Boxes and their feeds stay put.
- No move or swap puts a circuit behind a bad connection, such as an outlet with too many plugs, unless
  it's behind that one already.
- A part that feeds a never-lit circuit already doesn't have to carry it at full, even if the move puts
  it on another phase there.
- A dimmed circuit moves only to a dimmer with one socket all the way down, and no other circuit
  moves to a dimmer.
- A dimmer isn't a circuit's own if it, or a dimmer upstream of it, feeds another circuit, even one on
  the same channel. An empty cable counts as a circuit on a dimmer, even if it's the move that empties it.
- A move's patches follow the order of its plugs, and for one plug, the dimmer nearest the supply comes
  first. A circuit with no fixtures gets none.
- Moves within a box come first. A run is split up only if it's too much for some part by itself, and
  that does more good than moving runs whole. A sound run isn't split up to balance the phases,
  whatever empty cables or never-lit lamps hang on it, but its spare cable may take another run's plug.
  Whether a run is too much, or is spare, goes by the whole show.
- No piece is taken off a run if the whole run could safely move or swap to that socket instead, and do
  as much good. The whole run's move replaces every move to or from that run, and has to be safe beside
  the rest. Good is the overload that's removed, added up over every part, phase and checked cue.
- A move takes no fixture past the drop limit, in the checked cues or in the show as a whole. So one
  that's past it only outside the range is still kept within it in the range.
- No move uses a socket or current that another frees, and the search is greedy. So it can miss a
  cure, and checking again after the moves may find more.
- Numbers outside these ranges are refused: 10 to 1,000 V, up to 100,000 A, 1,000,000 W, a length of
  100,000 and 1,000 ohms per 1,000, and a power factor of 0.1 to 1.
- A number with too many decimal places is refused, not rounded. Watts may have 1, lengths and the drop
  limit 2, amps and power factors 3, and ohms 4. Other numbers are whole.
- If both the paperwork and the range are wrong, the refusal is for the paperwork. If both ends of the
  range are unknown, it names the first.
- Tabs, line breaks and Unicode's other spaces make a channel blank too. The first fixture with a blank
  channel is named before any other mistake that `judge` finds.
- A `curve` that's null counts as left out.
- Writing trims into a rig is refused if one names a cue that the show lacks, such as `(dark)`, or if
  two name the same cue.
- When trims are written into a tracking show, a cue gains a level only for a channel that would
  otherwise track in at the wrong one. So the cue after a trim sets its levels back.
