// The crew's rating tables, and the limits that they give each kind of part. Every limit rounds
// down. A lookup takes the name of the `item` that needs it, for its Mistake.
import json { Json }
import ./fixtures { FixtureType }
import ./mistake { Mistake }
import ./tree { Rating }
import ./units { DropLimit, OhmsPer1000, Percent, RatedAmps }

pub type PhaseCount = Int where 1 <= it <= 3

// `phases` lists how many phases it can be wired with, such as [1, 2] for one that's used both to
// neutral and between phases.
pub data Connector { amps: RatedAmps, phases: List<PhaseCount> }

pub data CableType {
  amps: RatedAmps,
  ohms_per_1000: OhmsPer1000,  // This is for one conductor.
  derating: Text,
  plug: Text,
  socket: Text,
  sockets: Size = 1,
}

pub data Step { up_to: Int, percent: Percent }
pub data Derating { ambient_c: List<Step>, bundle: List<Step> }

pub data Tables {
  breaker_percent: Percent,  // The share of its rating that a breaker may carry through a show.
  max_drop_percent: DropLimit,
  connectors: Map<Text, Connector>,
  deratings: Map<Text, Derating>,
  cable_types: Map<Text, CableType>,
  fixture_types: Map<Text, FixtureType>,
}

pub Tables is Json

// A dimmed filament draws far more than a straight line says, so its curve can't be guessed.
pub spec fn Tables.has_filament_curves(self) -> Bool {
  every _, kind in @fixture_types {
    if kind.lamp_volts is not none { kind.curve is not none }
  }
}

pub fn Tables.check_curves(self) {
  claim succeeds == @has_filament_curves()

  for name, kind in @fixture_types {
    if kind.lamp_volts is not none and kind.curve is none {
      fail Mistake { item: name, problem: :needs_curve }
    }
  }
}

fn not_in_tables(item: Str, kind: Str, name: Str) -> Mistake {
  Mistake { item, problem: :not_in_tables(kind, name) }
}

pub fn Tables.connector(self, item: Str, name: Str) -> Connector {
  @connectors.get(name) else fail not_in_tables(item, "connector", name)
}

pub fn Tables.cable_type(self, item: Str, name: Str) -> CableType {
  @cable_types.get(name) else fail not_in_tables(item, "cable type", name)
}

pub fn Tables.fixture_type(self, item: Str, name: Str) -> FixtureType {
  @fixture_types.get(name) else fail not_in_tables(item, "fixture type", name)
}

fn nameplate(amps: RatedAmps) -> Text { "{amps.text().without_trailing_zeros()} A" }

pub fn box_rating(amps: RatedAmps) -> Rating {
  Rating { milliamps: amps.units, source: "{nameplate(amps)} box" }
}

pub spec fn Tables.plug_limit(self, plug: Str) -> Int {
  if @connectors.get(plug) is some(connector) { connector.amps.units } else { 0 }
}

pub spec fn Tables.breaker_limit(self, amps: RatedAmps) -> Int {
  amps.units * @breaker_percent / 100
}

pub spec fn Tables.cable_limit(self, cable: CableType, celsius: Int, bundle: Int) -> Int {
  opaque

  derating = @deratings.get(cable.derating) else return 0
  cable.amps.units * share_at(derating.ambient_c, celsius) * share_at(derating.bundle, bundle)
    / 10_000
}

// The percentage of a step that covers `value`, where no other is nearer, or as near and stricter.
spec fn share_at(steps: [Step], value: Int) -> Int {
  if steps.find_where(step => applies(step, steps, value)) is some(at) {
    steps[at].percent
  } else {
    0
  }
}

spec fn applies(step: Step, steps: [Step], value: Int) -> Bool {
  value <= step.up_to and every other in steps {
    other.up_to < value
      or other.up_to > step.up_to
      or (other.up_to == step.up_to and other.percent >= step.percent)
  }
}

pub fn Tables.plug_rating(self, item: Str, plug: Str) -> Rating {
  claim if succeeds { result.milliamps == @plug_limit(plug) }

  amps = @connector(item, plug).amps
  Rating { milliamps: amps.units, source: "{nameplate(amps)} {plug} connector" }
}

pub fn Tables.breaker_rating(self, amps: RatedAmps) -> Rating {
  claim result.milliamps * 100 <= amps.units * @breaker_percent < (result.milliamps + 1) * 100

  Rating {
    milliamps: amps.units * @breaker_percent / 100,
    source: "{nameplate(amps)} breaker at {@breaker_percent}%",
  }
}

// Reduces a cable's rating for the heat around it, and again for the size of its bundle.
pub fn Tables.cable_rating(self, item: Str, cable: CableType, celsius: Int, bundle: Int) -> Rating {
  claim if succeeds { 0 <= result.milliamps <= cable.amps.units }
  claim if succeeds { result.milliamps == @cable_limit(cable, celsius, bundle) }

  derating =
    @deratings.get(cable.derating) else fail not_in_tables(item, "derating", cable.derating)
  for_heat = percent_at(derating.ambient_c, celsius)
    else fail Mistake { item, problem: :too_hot(celsius) }
  for_bundle = percent_at(derating.bundle, bundle)
    else fail Mistake { item, problem: :bundle_too_large(bundle) }

  var source = "{nameplate(cable.amps)} cable"
  if for_heat < 100 { source += ", {for_heat}% at {celsius} °C" }
  if for_bundle < 100 { source += ", {for_bundle}% in a bundle of {bundle}" }
  Rating { milliamps: cable.amps.units * for_heat * for_bundle / 10_000, source }
}

// Reads the nearest step that covers `value`, and the stricter of two that tie. Past the end of the
// table there's no answer, since any guess could be too generous.
fn percent_at(steps: [Step], value: Int) -> Percent? {
  claim (result is none) == every step in steps { step.up_to < value }
  claim if result is some(percent) { percent == share_at(steps, value) }

  covering = steps.filter(step => step.up_to >= value)
  covering.min_by(step => (step.up_to, step.percent))?.percent
}
