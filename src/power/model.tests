// A slow, plain model, which answers each question by following names through the paperwork. It
// calls none of the library, and covers fixtures with the default curve and no lamp voltage.
import ./paperwork { DistributionBox, Fixture, Outlet, Rig, Supply, Venue }

pub data Model { rig: Rig, venue: Venue }

pub fn Model.names(self) -> List<Text> {
  @venue.supplies.map(supply => supply.name)
    + @rig.cables.map(cable => cable.name)
    + @rig.boxes.map(box => box.name)
    + @rig.boxes.flat_map(box => box.outlets.map(outlet => "{box.name}/{outlet.name}"))
    + @rig.fixtures.map(fixture => fixture.name)
}

fn Model.outlet(self, name: Str) -> (DistributionBox, Outlet)? {
  (box_name, some(outlet_name)) = name.cut('/') else return none
  box = try @rig.boxes.first_where(each => each.name == box_name)
  (box, try box.outlets.first_where(each => each.name == outlet_name))
}

// The part itself, and then everything upstream of it.
pub fn Model.chain(self, name: Str) -> List<Text> {
  source = @rig.cables.first_where(cable => cable.name == name)?.from
    else @rig.boxes.first_where(box => box.name == name)?.from
    else @rig.fixtures.first_where(fixture => fixture.name == name)?.from
  var chain: List<Text> = [name]
  if source is some(next) { chain += @chain(next) }
  if name.cut('/') is (box, some(_)) { chain += @chain(box) }
  chain
}

// The dimmers that a part is fed through, nearest first.
pub fn Model.dimmers(self, name: Str) -> List<Text> {
  @chain(name).filter(part => @outlet(part) is some((_, outlet)) and outlet.dimmer)
}

// Each dimmer, with each pair of the fixtures that it feeds.
pub fn Model.dimmed_pairs(self) -> List<(Text, Fixture, Fixture)> {
  var pairs = List<(Text, Fixture, Fixture)>()
  for one in @rig.fixtures {
    for other in @rig.fixtures.filter(each => each.name != one.name) {
      for dimmer in @dimmers(one.name) {
        if @chain(other.name).has(dimmer) { pairs.push((dimmer, one, other)) }
      }
    }
  }

  pairs
}

fn Model.supply(self, name: Str) -> Supply {
  @venue.supplies.first_where(supply => @chain(name).has(supply.name)) else panic("no supply")
}

pub fn Model.letters(self, name: Str) -> Text {
  for part in @chain(name) {
    if @outlet(part) is some((_, outlet)) and outlet.phases is some(phases) {
      return phases.letters
    }
  }

  @supply(name).phases.letters
}

fn Model.volts(self, name: Str) -> Int {
  to_neutral = F64(@supply(name).volts_to_neutral)
  volts = if @letters(name).size == 1 { to_neutral } else { to_neutral * F64(3).sqrt() }
  volts.round().to_int() else panic("not a voltage")
}

pub fn Model.level(self, fixture: Fixture, cue: Int) -> Int {
  channel = fixture.channel else return 100
  if cue == 0 { return 0 }
  if @rig.show.cues[cue - 1].levels.get(channel) is some(level) { return level }
  if @rig.show.tracking { @level(fixture, cue - 1) } else { 0 }
}

fn Model.draw(self, fixture: Fixture, cue: Int) -> Int {
  kind = @rig.tables.fixture_types.get(fixture.kind) else panic("no such type")
  divisor = @volts(fixture.name) * kind.power_factor.units
  idle = (kind.idle_watts.units * 100_000).ceil_div(divisor)
  full = (kind.watts.units * 100_000).ceil_div(divisor)
  level = @level(fixture, cue)
  (idle * (100 - level) + full * level).ceil_div(100)
}

// In milliamps, for the dark state and then each cue.
pub fn Model.loads(self, part: Str, letter: Str) -> List<Int> {
  below = @rig.fixtures.filter(
    fixture => @chain(fixture.name).has(part) and @letters(fixture.name).contains(letter)
  )
  List.filled_by(@rig.show.cues.size + 1, cue => below.sum(fixture => @draw(fixture, cue)))
}

fn Model.plug_limit(self, plug: Str) -> Int {
  (@rig.tables.connectors.get(plug) else panic("no such connector")).amps.units
}

// In milliamps. The deratings are those of the sample tables.
pub fn Model.limit(self, name: Str) -> Int {
  if @venue.supplies.first_where(each => each.name == name) is some(supply) {
    return supply.breaker.units * 4 / 5
  }

  if @outlet(name) is some((box, outlet)) {
    return if outlet.breaker is some(amps) { amps.units * 4 / 5 } else { box.amps.units }
  }

  if @rig.boxes.first_where(each => each.name == name) is some(box) {
    limit = min(box.amps.units, @plug_limit(box.plug))
    return if box.breaker is some(amps) { min(limit, amps.units * 4 / 5) } else { limit }
  }

  if @rig.cables.first_where(each => each.name == name) is some(cable) {
    kind = @rig.tables.cable_types.get(cable.kind) else panic("no such type")
    var limit = kind.amps.units
    if @venue.ambient_c > 30 { limit = limit * 9 / 10 }
    if cable.bundle > 1 { limit /= 2 }
    return min(limit, @plug_limit(kind.plug))
  }

  @plug_limit("pin")
}

// In hundredths of a percent, for the dark state and then each cue.
pub fn Model.drops(self, fixture: Str) -> List<Int> {
  var worst = List.filled(@rig.show.cues.size + 1, 0)
  for letter in @letters(fixture).chars {
    var nanovolts = List.filled(worst.size, 0)
    for cable in @rig.cables.filter(each => @chain(fixture).has(each.name)) {
      kind = @rig.tables.cable_types.get(cable.kind) else panic("no such type")
      for cue, load in @loads(cable.name, "{letter}") {
        nanovolts[cue] += 2 * load * kind.ohms_per_1000.units * cable.length.units / 1000
      }
    }

    for cue, drop in nanovolts {
      worst[cue] = max(worst[cue], drop.ceil_div(@volts(fixture) * 100_000))
    }
  }

  worst
}

// The largest value, and the name of the first cue that has it.
pub fn Model.worst(self, values: [Int]) -> (Int, Text) {
  var worst: (Int, Text) = (values[0], "(dark)")
  for position, cue in @rig.show.cues {
    if values[position + 1] > worst.0 { worst = (values[position + 1], cue.name) }
  }

  worst
}
