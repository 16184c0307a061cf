// Finds how far each overloaded cue has to be trimmed.
//
// No fixture draws less at a higher level, so bisection finds the highest percent that fits. All
// the cues are bisected side by side, since one pass over the tree adds up the whole show.
import ./loads { Draw, PartLoad, add_upstream, load }
import ./looks { Look, a_deeper_trim_fits_too }
import ./paperwork { Rig }
import ./phase { Phase }
import ./tree { Milliamps, PartId }
import ./trims { Trim }
import ./units { Percent, TrimPercent }
import ./wiring { Wiring }

// `part` and `phase` are overloaded at one percent more, or at 1% if no trim is enough.
pub data CueToTrim { cue: Text, percent: TrimPercent?, part: Text, phase: Phase }

pub fn CueToTrim.trim(self) -> Trim? { Trim { cue: @cue, percent: try @percent } }

// Callers ask a Trimming for these, but they're needed before there is one, to see what they leave.
pub fn trims_in(listed: [CueToTrim]) -> List<Trim> { listed.filter_map(line => line.trim()) }

// Whether this cue fits at just the percents up to the one given, and the overload that's named is
// the first at one percent more.
pub spec fn CueToTrim.is_true_of(self, cue: Int, wiring: Wiring, rig: Rig) -> Bool {
  highest = @percent else 0
  rig.show.is_named(cue, @cue)
    and fits_up_to(highest, cue, wiring, rig)
    and any id, part in wiring.tree.parts {
      part.name == @part
        and Look { wiring, rig, cue, percent: highest + 1 }.overloads_first(id, @phase)
    }
}

pub spec fn fits_up_to(highest: Int, cue: Int, wiring: Wiring, rig: Rig) -> Bool {
  opaque

  every percent in 1..101 {
    Look { wiring, rig, cue, percent }.fits() == (percent <= highest)
  }
}

// Whether each line is true of a checked cue, and each of those that's overloaded has one, unless
// the dark state does.
pub spec fn are_the_cues_to_trim(listed: [CueToTrim], wiring: Wiring, rig: Rig) -> Bool {
  opaque

  every line in listed {
    any cue in 0..wiring.cue_count {
      wiring.checked.has(cue) and line.is_true_of(cue, wiring, rig)
    }
  }
    and every cue in 0..wiring.cue_count {
      not wiring.checked.has(cue) or fits_up_to(100, cue, wiring, rig) or any line in listed {
        rig.show.is_named(cue, line.cue) or rig.show.is_named(0, line.cue)
      }
    }
}

data Overload { part: PartId, phase: Phase }

spec fn is_first_in(look: Look, found: Overload?) -> Bool {
  if found is some(first) { look.overloads_first(first.part, first.phase) } else { look.fits() }
}

// What's known of a cue so far. Each end starts just outside the percents that there are to try.
data Bracket { fits_at: Percent = 0, overloads_at: Int = 101, overload: Overload? = none }

spec fn Bracket.is_true_of(self, cue: Int, wiring: Wiring, rig: Rig) -> Bool {
  @fits_at < @overloads_at <= 101
    and (@overload is none) == (@overloads_at == 101)
    and (@fits_at == 0 or Look { wiring, rig, cue, percent: @fits_at }.fits())
    and (@overload is none
      or is_first_in(Look { wiring, rig, cue, percent: @overloads_at }, @overload))
}

fn Bracket.is_open(self) -> Bool { @fits_at + 1 < @overloads_at }

fn Bracket.middle(self) -> Percent { (@fits_at + @overloads_at) / 2 }

fn Bracket.narrowed(self, at_middle: Overload?) -> Bracket {
  if not @is_open() { return self }
  if at_middle is none { return Bracket { ..self, fits_at: @middle() } }
  Bracket { ..self, overloads_at: @middle(), overload: at_middle }
}

// Lists each checked cue that has an overload, or just the dark state if that has one.
pub fn cues_to_trim(wiring: Wiring, rig: Rig) -> List<CueToTrim> {
  proved require wiring.has_draws_of(rig)
  claim are_the_cues_to_trim(result, wiring, rig)

  var listed = List<CueToTrim>()
  for cue, bracket in bisect(wiring, rig) {
    if not wiring.checked.has(cue) { continue }
    overload = bracket.overload else continue
    listed.push(CueToTrim {
      cue: rig.show.cue_name(cue),
      percent: TrimPercent.of(bracket.fits_at),
      part: wiring.name(overload.part),
      phase: overload.phase,
    })

    if cue == 0 { break }
  }

  listed
}

fn bisect(wiring: Wiring, rig: Rig) -> List<Bracket> {
  proved require wiring.has_draws_of(rig)
  claim result.size == wiring.cue_count
  claim every cue, bracket in result {
    not bracket.is_open()
      and bracket.is_true_of(cue, wiring, rig)
      and fits_up_to(bracket.fits_at, cue, wiring, rig)
  }

  var brackets = List.filled(wiring.cue_count, Bracket {})
  while brackets.any(bracket => bracket.is_open()) {
    invariant every cue, bracket in brackets { bracket.is_true_of(cue, wiring, rig) }

    found = first_overloads(wiring, rig, brackets.map(bracket => bracket.middle()))
    brackets = List.filled_by(brackets.size, cue => brackets[cue].narrowed(found[cue]))
  }

  prove every cue, bracket in brackets { fits_up_to(bracket.fits_at, cue, wiring, rig) } by {
    a_closed_bracket_settles_every_percent(bracket, cue, wiring, rig)
  }

  brackets
}

proof fn a_closed_bracket_settles_every_percent(
  bracket: Bracket,
  cue: Int,
  wiring: Wiring,
  rig: Rig,
) {
  require bracket.is_true_of(cue, wiring, rig), not bracket.is_open()
  claim fits_up_to(bracket.fits_at, cue, wiring, rig)

  prove every percent in 1..101 {
    Look { wiring, rig, cue, percent }.fits() == (percent <= bracket.fits_at)
  } by {
    // All below the percent that fits must fit, and all above the one that overloads must overload.
    if percent <= bracket.fits_at {
      a_deeper_trim_fits_too(wiring, rig, cue, percent, bracket.fits_at)
    } else {
      a_deeper_trim_fits_too(wiring, rig, cue, bracket.overloads_at, percent)
    }
  }
}

// Returns each cue's first overload, with each cue trimmed to its own percent.
fn first_overloads(wiring: Wiring, rig: Rig, percents: [Percent]) -> List<Overload?> {
  proved require wiring.has_draws_of(rig), percents.size == wiring.cue_count
  claim result.size == percents.size
  claim every cue, percent in percents {
    is_first_in(Look { wiring, rig, cue, percent }, result[cue])
  }

  draws = List.filled_by(wiring.draws.size, number => trimmed_draw(wiring, rig, number, percents))
  loads = add_upstream(wiring.tree, draws, wiring.cue_count)
  limits = wiring.tree.parts.map(part => part.weakest().milliamps)
  prove every cue, percent in percents {
    every part, limit in limits {
      every phase: Phase {
        Look { wiring, rig, cue, percent }.overloads(part, phase)
          == (loads[part].on(phase)[cue] > limit)
      }
    }
  } by {
    prove load(wiring.tree, draws, part, phase, cue)
      == Look { wiring, rig, cue, percent }.load(part, phase)
  }

  List.filled_by(wiring.cue_count, cue => first_overload(loads, limits, cue))
}

fn trimmed_draw(wiring: Wiring, rig: Rig, number: Size, percents: [Percent]) -> Draw {
  proved require wiring.has_draws_of(rig), percents.size == wiring.cue_count
  claim result.at == wiring.draws[number].at
  claim every cue, percent in percents {
    result.in_cue(cue) == Look { wiring, rig, cue, percent }.current(number)
  }

  (fixture, draw) = (rig.fixtures[number], wiring.draws[number])
  channel = fixture.channel else return draw
  (kind, feed) = (rig.tables.fixture_types[fixture.kind], wiring.feed(draw.at))
  levels = trims.levels(rig.show, channel, percents)
  Draw { at: draw.at, currents: levels.map(level => kind.current(feed, level)) }
}

fn first_overload(loads: [PartLoad], limits: [Milliamps], cue: Size) -> Overload? {
  for part, limit in limits {
    if Phase.all.first_where(phase => loads[part].on(phase)[cue] > limit) is some(phase) {
      return Overload { part, phase }
    }
  }

  none
}
