// A slow, plain model, which answers each question by following names through the paperwork. It
// calls none of the library.
import ./connections { Flaw }
import ./fixtures { Curve, FixtureType }
import ./paperwork { Cable, DistributionBox, Fixture, Outlet, Rig, Supply, Venue }
import ./phase { Phase, Phases }
import ./ranges { CueRange }
import ./ratings { CableType, Step }
import ./trims { Trim }
import ./units { RatedAmps, Watts }

pub data Model { rig: Rig, venue: Venue, trims: List<Trim> = [], range: CueRange = CueRange {} }

pub fn Model.names(self) -> List<Text> {
  @venue.supplies.map(supply => supply.name)
    + @rig.cables.map(cable => cable.name)
    + @rig.boxes.map(box => box.name)
    + @rig.boxes.flat_map(box => box.outlets.map(outlet => "{box.name}/{outlet.name}"))
    + @rig.fixtures.map(fixture => fixture.name)
}

fn Model.outlet(self, name: Str) -> (DistributionBox, Outlet)? {
  (box_name, some(outlet_name)) = name.cut('/') else return none
  box = try @rig.boxes.first_where(each => each.name == box_name)
  (box, try box.outlets.first_where(each => each.name == outlet_name))
}

// The part itself, and then everything upstream of it.
pub fn Model.chain(self, name: Str) -> List<Text> {
  source = @rig.cables.first_where(cable => cable.name == name)?.from
    else @rig.boxes.first_where(box => box.name == name)?.from
    else @rig.fixtures.first_where(fixture => fixture.name == name)?.from
  var chain: List<Text> = [name]
  if source is some(next) { chain += @chain(next) }
  if name.cut('/') is (box, some(_)) { chain += @chain(box) }
  chain
}

// The dimmers that a part is fed through, nearest first.
pub fn Model.dimmers(self, name: Str) -> List<Text> {
  @chain(name).filter(part => @outlet(part) is some((_, outlet)) and outlet.dimmer)
}

// The plug at the top of the run that a cable or a fixture is in. A cable that feeds a box is in
// no run.
pub fn Model.run_of(self, name: Str) -> Text {
  source = @chain(name)[1]
  is_in_run = @rig.cables.any(cable => cable.name == source)
    and @rig.boxes.all(box => not @chain(box.name).has(source))
  if is_in_run { @run_of(source) } else { name }
}

// Each dimmer, with each pair of the fixtures that it feeds.
pub fn Model.dimmed_pairs(self) -> List<(Text, Fixture, Fixture)> {
  var pairs = List<(Text, Fixture, Fixture)>()
  for one in @rig.fixtures {
    for other in @rig.fixtures.filter(each => each.name != one.name) {
      for dimmer in @dimmers(one.name) {
        if @chain(other.name).has(dimmer) { pairs.push((dimmer, one, other)) }
      }
    }
  }

  pairs
}

fn Model.supply(self, name: Str) -> Supply {
  @venue.supplies.first_where(supply => @chain(name).has(supply.name)) else panic("no supply")
}

pub fn Model.letters(self, name: Str) -> Text {
  for part in @chain(name) {
    if @outlet(part) is some((_, outlet)) and outlet.phases is some(phases) {
      return phases.letters
    }
  }

  @supply(name).phases.letters
}

pub fn Model.volts(self, name: Str) -> Int {
  to_neutral = F64(@supply(name).volts_to_neutral)
  volts = if @letters(name).size == 1 { to_neutral } else { to_neutral * F64(3).sqrt() }
  volts.round().to_int() else panic("not a voltage")
}

pub fn Model.level(self, fixture: Fixture, cue: Int) -> Int {
  channel = fixture.channel else return 100
  level = @untrimmed_level(channel, cue)
  if level == 0 or @rig.show.protected.has(channel) { return level }
  trim = @trims.first_where(each => each.cue == @rig.show.cues[cue - 1].name) else return level
  max(level * trim.percent / 100, 1)
}

fn Model.untrimmed_level(self, channel: Str, cue: Int) -> Int {
  if cue == 0 { return 0 }
  if @rig.show.cues[cue - 1].levels.get(channel) is some(level) { return level }
  if @rig.show.tracking { @untrimmed_level(channel, cue - 1) } else { 0 }
}

fn Model.fixture_type(self, fixture: Fixture) -> FixtureType {
  @rig.tables.fixture_types.get(fixture.kind) else panic("no such type")
}

fn Model.cable_type(self, cable: Cable) -> CableType {
  @rig.tables.cable_types.get(cable.kind) else panic("no such type")
}

// The milliamps on each of a fixture's phases, when its nameplate says this many watts.
fn Model.current(self, fixture: Fixture, watts: Watts) -> Int {
  (kind, volts) = (@fixture_type(fixture), @volts(fixture.name))
  is_three_phase = @letters(fixture.name).size == 3
  var microwatts = watts.units * 100_000, divisor = Int(kind.power_factor.units)
  divisor *= if is_three_phase { 3 * @supply(fixture.name).volts_to_neutral } else { volts }

  // A filament's power goes with the voltage below its rating, and with the square above it.
  if kind.lamp_volts is some(rated) {
    for _ in 0..if volts > rated { 2 } else { 1 } {
      microwatts *= volts
      divisor *= rated
    }
  }

  microwatts.ceil_div(divisor)
}

fn curve_of(kind: FixtureType) -> Curve {
  if kind.curve is some(written) { return written }
  if kind.lamp_volts is not none { panic("nothing says how this filament dims") }
  [0, 100]
}

fn Model.draw(self, fixture: Fixture, cue: Int) -> Int {
  (kind, level) = (@fixture_type(fixture), @level(fixture, cue))
  (idle, full) = (@current(fixture, kind.idle_watts), @current(fixture, kind.watts))
  if level == 0 { return idle }

  // Each point of the curve counts for less the further the level is from it.
  var risen = 0
  curve = curve_of(kind)
  for point, percent in curve {
    risen += percent * max(100 - (level * (curve.size - 1) - point * 100).abs(), 0)
  }

  (idle * (10_000 - risen) + full * risen).ceil_div(10_000)
}

// In milliamps, for the dark state and then each cue.
pub fn Model.loads(self, part: Str, letter: Str) -> List<Int> {
  below = @rig.fixtures.filter(
    fixture => @chain(fixture.name).has(part) and @letters(fixture.name).contains(letter)
  )
  List.filled_by(@rig.show.cues.size + 1, cue => below.sum(fixture => @draw(fixture, cue)))
}

pub fn Model.fixtures_on(self, part: Str) -> List<Fixture> {
  @rig.fixtures.filter(fixture => @chain(fixture.name).has(part))
}

pub fn Model.is_never_lit(self, fixture: Fixture) -> Bool {
  List.filled_by(@rig.show.cues.size + 1, cue => @level(fixture, cue)).all(level => level == 0)
}

// The milliamps in a cable or a fixture that feeds no box, with all of its fixtures at full.
pub fn Model.load_at_full(self, part: Str) -> Int {
  @fixtures_on(part).sum(fixture => @current(fixture, @fixture_type(fixture).watts))
}

fn Model.plug_limit(self, plug: Str) -> Int {
  (@rig.tables.connectors.get(plug) else panic("no such connector")).amps.units
}

fn Model.breaker_limit(self, amps: RatedAmps) -> Int {
  amps.units * @rig.tables.breaker_percent / 100
}

fn derated_percent(steps: [Step], value: Int) -> Int {
  for step in steps.sorted_by(each => (each.up_to, each.percent)) {
    if value <= step.up_to { return step.percent }
  }

  panic("off the end of the table")
}

// In milliamps.
pub fn Model.limit(self, name: Str) -> Int {
  if @venue.supplies.first_where(each => each.name == name) is some(supply) {
    return @breaker_limit(supply.breaker)
  }

  if @outlet(name) is some((box, outlet)) {
    return if outlet.breaker is some(amps) { @breaker_limit(amps) } else { box.amps.units }
  }

  if @rig.boxes.first_where(each => each.name == name) is some(box) {
    limit = min(box.amps.units, @plug_limit(box.plug))
    return if box.breaker is some(amps) { min(limit, @breaker_limit(amps)) } else { limit }
  }

  if @rig.cables.first_where(each => each.name == name) is some(cable) {
    kind = @cable_type(cable)
    derating = @rig.tables.deratings.get(kind.derating) else panic("no such derating")
    for_heat = derated_percent(derating.ambient_c, max(@venue.ambient_c, cable.ambient_c else -273))
    for_bundle = derated_percent(derating.bundle, cable.bundle)
    return min(kind.amps.units * for_heat * for_bundle / 10_000, @plug_limit(kind.plug))
  }

  fixture = @rig.fixtures.first_where(each => each.name == name) else panic("no such part")
  @plug_limit(@fixture_type(fixture).plug)
}

// Whether any of a run's cables carries more, in any cue, than some part that feeds it could.
pub fn Model.is_overfull(self, run: Str) -> Bool {
  for cable in @rig.cables.filter(each => @chain(each.name).has(run)) {
    for load in @loads(cable.name, @letters(cable.name).first_bytes(1)) {
      if @chain(cable.name).any(part => load > @limit(part)) { return true }
    }
  }

  false
}

// In hundredths of a percent, for the dark state and then each cue.
pub fn Model.drops(self, fixture: Str) -> List<Int> {
  hundredth = @volts(fixture) * 100_000
  @nanovolts_lost(fixture).map(drop => min(drop.ceil_div(hundredth), 10_000))
}

// Two cues that round to the same percentage needn't tie.
pub fn Model.worst_drop(self, fixture: Str) -> (Int, Text) {
  (@worst(@drops(fixture)).0, @worst(@nanovolts_lost(fixture)).1)
}

fn Model.nanovolts_lost(self, fixture: Str) -> List<Int> {
  var worst = List.filled(@rig.show.cues.size + 1, 0)
  for letter in @letters(fixture).chars {
    var nanovolts = List.filled(worst.size, 0)
    for cable in @rig.cables.filter(each => @chain(fixture).has(each.name)) {
      kind = @cable_type(cable)
      for cue, load in @loads(cable.name, "{letter}") {
        nanovolts[cue] += 2 * load * kind.ohms_per_1000.units * cable.length.units / 1000
      }
    }

    for cue, drop in nanovolts { worst[cue] = max(worst[cue], drop) }
  }

  worst
}

// A cue is left out if the range starts after it, or has ended before it.
pub fn Model.is_checked(self, cue: Int) -> Bool {
  if cue == 0 { return true }
  (earlier, later) = (@rig.show.cues[..cue - 1], @rig.show.cues[cue..])
  later.all(look => @range.from != look.name) and earlier.all(look => @range.to != look.name)
}

// The largest value in a checked cue, and the name of the first that has it.
pub fn Model.worst(self, values: [Int]) -> (Int, Text) {
  var worst: (Int, Text) = (values[0], "(dark)")
  for position, cue in @rig.show.cues {
    if @is_checked(position + 1) and values[position + 1] > worst.0 {
      worst = (values[position + 1], cue.name)
    }
  }

  worst
}

fn Model.plug(self, name: Str) -> Text? {
  @rig.cables.first_where(cable => cable.name == name).map(cable => @cable_type(cable).plug)
    else @rig.boxes.first_where(box => box.name == name)?.plug
    else @rig.fixtures.first_where(each => each.name == name).map(each => @fixture_type(each).plug)
}

// What kind of sockets a part has, and how many.
pub fn Model.sockets(self, name: Str) -> (Text, Int)? {
  if @venue.supplies.first_where(each => each.name == name) is some(supply) {
    return (supply.socket, supply.sockets)
  }

  if @outlet(name) is some((_, outlet)) { return (outlet.socket, outlet.sockets) }
  kind = @cable_type(try @rig.cables.first_where(cable => cable.name == name))
  (kind.socket, kind.sockets)
}

pub fn Model.flaws(self, name: Str) -> List<Flaw> {
  var flaws = List<Flaw>()
  (letters, chain) = (@letters(name), @chain(name))
  if @plug(name) is some(plug) {
    (socket, _) = @sockets(chain[1]) else panic("nothing to plug into")
    if plug != socket { flaws.push(:wrong_plug(plug, socket, chain[1])) }
    phases = Phases.all.first_where(each => each.letters == letters) else panic("no such phases")
    if @rig.tables.connectors[plug].phases.all(count => count != letters.size) {
      flaws.push(:wrong_phase_count(plug, phases))
    }
  }

  sources = @rig.cables.map(cable => cable.from)
    + @rig.boxes.map(box => box.from)
    + @rig.fixtures.map(fixture => fixture.from)
  plugs = sources.count(source => source == name)
  if @sockets(name) is some((_, count)) and plugs > count {
    flaws.push(:too_many_plugs(plugs, count))
  }

  if plugs > 0 and @outlet(name) is some((box, _)) {
    dead = Phase.all.filter(phase => not @letters(box.name).contains(phase.letter))
    if dead.first_where(phase => letters.contains(phase.letter)) is some(missing) {
      flaws.push(:missing_phase(missing))
    }
  }

  if @rig.fixtures.first_where(each => each.name == name) is some(fixture) {
    (kind, volts) = (@fixture_type(fixture), @volts(name))
    if volts < kind.min_volts or volts > kind.max_volts {
      flaws.push(:wrong_voltage(volts, kind.min_volts, kind.max_volts))
    }
  }

  flaws
}
