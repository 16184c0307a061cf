// What a cue would overload at each percent. Only claims use this, to say when a trim is right.
import ./fixtures { a_higher_level_draws_no_less }
import ./paperwork { Rig }
import ./phase { Phase }
import ./trims { a_higher_percent_dims_no_more, trimmed_level }
import ./units { Percent }
import ./wiring { Wiring }

// One cue of a rig, trimmed to a percent.
pub spec data Look { wiring: Wiring, rig: Rig, cue: Int, percent: Int }

// What the rig's fixture of this number draws.
pub spec fn Look.current(self, number: Int) -> Int {
  opaque

  fixture = @rig.fixtures.get(number) else return 0
  kind = @rig.tables.fixture_types.get(fixture.kind) else return 0
  draw = @wiring.draws.get(number) else return 0
  part = @wiring.tree.parts.get(draw.at) else return 0
  level = if fixture.channel is some(name) {
    trimmed_level(@rig.show, name, @cue, @percent)
  } else {
    100
  }

  kind.exact_current(part.phases.count, @wiring.phase_volts[draw.at], level)
}

pub spec fn Look.load(self, part: Int, phase: Phase) -> Int {
  range_list(0, @wiring.draws.size).sum(number => @share(number, part, phase))
}

spec fn Look.share(self, number: Int, part: Int, phase: Phase) -> Int {
  draw = @wiring.draws.get(number) else return 0
  if @wiring.tree.carries(part, phase, draw.at) { @current(number) } else { 0 }
}

pub spec fn Look.overloads(self, part: Int, phase: Phase) -> Bool {
  opaque

  rated = @wiring.tree.parts.get(part) else return false
  any rating in rated.ratings { @load(part, phase) > rating.milliamps }
}

pub spec fn Look.fits(self) -> Bool { @overloads_none_before(@wiring.tree.parts.size) }

spec fn Look.overloads_none_before(self, end: Int) -> Bool {
  opaque

  every part in 0..end {
    every phase: Phase { not @overloads(part, phase) }
  }
}

// Whether this is the first overload, in the order of the tree and then of the phases.
pub spec fn Look.overloads_first(self, part: Int, phase: Phase) -> Bool {
  opaque

  claim if result { not @fits() and 0 <= part < @wiring.tree.parts.size }

  @overloads(part, phase)
    and @overloads_none_before(part)
    and every other: Phase { Int(other) >= Int(phase) or not @overloads(part, other) }
}

pub proof fn a_deeper_trim_fits_too(
  wiring: Wiring,
  rig: Rig,
  cue: Int,
  low: Percent,
  high: Percent,
) {
  spec dim = Look { wiring, rig, cue, percent: low }
  spec bright = Look { wiring, rig, cue, percent: high }

  require low <= high

  claim if bright.fits() { dim.fits() }

  prove every number: Int { dim.current(number) <= bright.current(number) } by {
    if rig.fixtures.get(number) is some(fixture)
        and fixture.channel is some(name)
        and rig.tables.fixture_types.get(fixture.kind) is some(kind)
        and wiring.draws.get(number) is some(draw)
        and wiring.tree.parts.get(draw.at) is some(part) {
      a_higher_percent_dims_no_more(rig.show, name, cue, low, high)
      a_higher_level_draws_no_less(
        kind,
        part.phases.count,
        wiring.phase_volts[draw.at],
        trimmed_level(rig.show, name, cue, low),
        trimmed_level(rig.show, name, cue, high),
      )
    }
  }

  prove every part: Int {
    every phase: Phase { dim.load(part, phase) <= bright.load(part, phase) }
  }
}
