// Finds how far each overloaded cue has to be trimmed.
//
// No fixture draws less at a higher level, so bisection finds the highest percent that fits. All
// the cues are bisected side by side, since one pass over the tree adds up the whole show.
import ./loads { Draw, PartLoad, add_upstream }
import ./paperwork { Rig }
import ./phase { Phase }
import ./tree { Milliamps, PartId }
import ./trims { Trim }
import ./units { Percent, TrimPercent }
import ./wiring { Wiring }

// `part` and `phase` are overloaded at one percent more, or at 1% if no trim is enough.
pub data CueToTrim { cue: Text, percent: TrimPercent?, part: Text, phase: Phase }

pub fn CueToTrim.trim(self) -> Trim? { Trim { cue: @cue, percent: try @percent } }

data Overload { part: PartId, phase: Phase }

// What's known of a cue so far. Each end starts just outside the percents that there are to try.
data Bracket { fits_at: Percent = 0, overloads_at: Int = 101, overload: Overload? = none }

fn Bracket.is_open(self) -> Bool { @fits_at + 1 < @overloads_at }

fn Bracket.middle(self) -> Percent { (@fits_at + @overloads_at) / 2 }

fn Bracket.narrowed(self, at_middle: Overload?) -> Bracket {
  if not @is_open() { return self }
  if at_middle is none { return Bracket { ..self, fits_at: @middle() } }
  Bracket { ..self, overloads_at: @middle(), overload: at_middle }
}

// Lists each cue that has an overload, or just the dark state if that has one.
pub fn cues_to_trim(wiring: Wiring, rig: Rig) -> List<CueToTrim> {
  var listed = List<CueToTrim>()
  for cue, bracket in bisect(wiring, rig) {
    overload = bracket.overload else continue
    listed.push(CueToTrim {
      cue: rig.show.cue_name(cue),
      percent: TrimPercent.of(bracket.fits_at),
      part: wiring.name(overload.part),
      phase: overload.phase,
    })

    if cue == 0 { break }
  }

  listed
}

fn bisect(wiring: Wiring, rig: Rig) -> List<Bracket> {
  var brackets = List.filled(wiring.cue_count, Bracket {})
  while brackets.any(bracket => bracket.is_open()) {
    found = first_overloads(wiring, rig, brackets.map(bracket => bracket.middle()))
    brackets = List.filled_by(brackets.size, cue => brackets[cue].narrowed(found[cue]))
  }

  brackets
}

// Returns each cue's first overload, with each cue trimmed to its own percent.
fn first_overloads(wiring: Wiring, rig: Rig, percents: [Percent]) -> List<Overload?> {
  draws = List.filled_by(wiring.draws.size, number => trimmed_draw(wiring, rig, number, percents))
  loads = add_upstream(wiring.tree, draws, wiring.cue_count)
  limits = wiring.tree.parts.map(part => part.weakest().milliamps)
  List.filled_by(wiring.cue_count, cue => first_overload(loads, limits, cue))
}

fn trimmed_draw(wiring: Wiring, rig: Rig, number: Size, percents: [Percent]) -> Draw {
  (fixture, draw) = (rig.fixtures[number], wiring.draws[number])
  channel = fixture.channel else return draw
  (kind, feed) = (rig.tables.fixture_types[fixture.kind], wiring.feed(draw.at))
  levels = trims.levels(rig.show, channel, percents)
  Draw { at: draw.at, currents: levels.map(level => kind.current(feed, level)) }
}

fn first_overload(loads: [PartLoad], limits: [Milliamps], cue: Size) -> Overload? {
  for part, limit in limits {
    if Phase.all.first_where(phase => loads[part].on(phase)[cue] > limit) is some(phase) {
      return Overload { part, phase }
    }
  }

  none
}
