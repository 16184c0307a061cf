// Makes up small rigs that are often overloaded, with boxes below boxes and chains of twofers.
import random { Rng }
import ./cues { Cue }
import ./model { Model }
import ./paperwork { Cable, DistributionBox, Outlet, Rig, Supply, Venue }
import ./phase { Phases }
import ./ranges { CueRange }
import ./sample_rig { cable, lamp, led, outlet, sample_rig, sample_venue, take_out_channel }
import ./units { Length, Percent, RatedAmps }

const breakers: List<RatedAmps> = [20, 30, 40, 100]
const small_breakers: List<RatedAmps> = [10, 15]
const outlet_breakers: List<RatedAmps> = [6.25, 12.5, 15, 20, 30, 30]
const lengths: List<Length> = [5, 20, 60, 130]
const feeder_lengths: List<Length> = [10, 200, 500]
const outlet_phases: List<Phases> = [:a, :a, :a, :b, :c, :ab, :bc, :ca]
const dimmer_phases: List<Phases> = [:a, :a, :a, :b, :c]
const cue_levels: List<Percent> = [0, 33, 100, 100]

pub fn pick<T: Copy + Owned>(edit rng: Rng, choices: [T]) -> T { choices[rng.below(choices.size)] }

pub fn random_rig(seed: u32) -> (Rig, Venue) {
  var rng = random.new(seed), rig = sample_rig([]), venue = sample_venue(pick(edit rng, breakers))
  venue.ambient_c = 25 + rng.below(10)
  venue.supplies.push(Supply {
    ..venue.supplies[0],
    name: "dock",
    volts_to_neutral: if rng.below(3) == 0 { 110 } else { 120 },
  })

  rig.cables[0].length = pick(edit rng, feeder_lengths)
  for number in 0..rng.below(3) { add_box(edit rng, edit rig, "box{number}") }

  var free = rig.boxes.flat_map(
    box => box.outlets.filter(out => out.socket == "pin").map(out => "{box.name}/{out.name}")
  )
  for number in 0..2 + rng.below(12) {
    if not free.is_empty() { add_fixture(edit rng, edit rig, edit free, "unit{number}") }
  }

  rng.shuffle(edit rig.cables)
  write_show(edit rng, edit rig)
  (rig, venue)
}

// A few fixtures on a small supply, so that one move is often a cure.
pub fn random_small_rig(seed: u32) -> (Rig, Venue) {
  made_up = random_rig(seed)
  var rng = random.new(~seed), rig = made_up.0, venue = made_up.1
  rig.fixtures.truncate(4)
  venue.supplies[0].breaker = 15
  write_show(edit rng, edit rig)
  (rig, venue)
}

pub fn write_show(edit rng: Rng, edit rig: Rig) {
  rig.show.tracking = rng.below(2) == 0
  rig.show.cues = []
  for number in 0..rng.below(5) {
    var levels = Map<Text, Percent>()
    for fixture in rig.fixtures {
      if fixture.channel is some(channel) and rng.below(4) > 0 {
        levels[channel] = pick(edit rng, cue_levels)
      }
    }

    rig.show.cues.push(Cue { name: "q{number}", levels })
  }
}

// Either end may be left out.
pub fn random_range(seed: u32, rig: Rig) -> CueRange {
  names = rig.show.cues.map(cue => cue.name)
  if names.is_empty() { return CueRange {} }
  var rng = random.new(seed +% 2)
  (one, other) = (rng.below(names.size), rng.below(names.size))
  CueRange {
    from: if rng.below(4) == 0 { none } else { names[min(one, other)] },
    to: if rng.below(4) == 0 { none } else { names[max(one, other)] },
  }
}

pub fn protect_some(edit rng: Rng, edit rig: Rig) {
  for channel in rig.fixtures.filter_map(fixture => fixture.channel) {
    if rng.below(5) == 0 { rig.show.protected.push_unique(channel) }
  }
}

fn add_box(edit rng: Rng, edit rig: Rig, name: Str) {
  var from: Text = "dock"
  if rng.below(2) == 0 {
    edit upstream = rig.boxes[rng.below(rig.boxes.size)]
    upstream.outlets.push(Outlet { name, socket: "cam" })
    from = "{upstream.name}/{name}"
  }

  rig.cables.push(cable("{name} feed", "feeder", from, pick(edit rng, feeder_lengths)))
  outlets = List.filled_by(4, number => outlet("{number}", pick(edit rng, outlet_phases)))
  rig.boxes.push(DistributionBox {
    name,
    from: "{name} feed",
    plug: "cam",
    amps: 30,
    breaker: pick(edit rng, breakers),
    outlets,
  })
}

fn add_fixture(edit rng: Rng, edit rig: Rig, edit free: List<Text>, name: Str) {
  var from = free.remove(rng.below(free.size))
  for number in 0..rng.below(3) {
    kind = if rng.below(3) == 0 { "twofer" } else { "pin" }
    run = cable("{name} run{number}", kind, from, pick(edit rng, lengths))
    rig.cables.push(Cable { ..run, bundle: 1 + rng.below(2) })
    from = run.name
    if kind == "twofer" { free.push(from) }
  }

  var fixture = if rng.below(2) == 0 { lamp(name, from) } else { led(name, from) }
  if rng.below(10) == 0 { fixture.channel = none }
  rig.fixtures.push(fixture)
}

// A rig that's mostly on dimmers, with dimmers behind dimmers, empty cables and more plugs than
// sockets. The fixtures on each dimmer have one channel.
pub fn random_dimmed_rig(seed: u32) -> (Rig, Venue) {
  var rng = random.new(seed), rig = sample_rig([]), free = List<Text>()
  venue = sample_venue(pick(edit rng, small_breakers))
  rig.boxes[0].outlets = []
  for phases in dimmer_phases { add_outlet(edit rng, edit rig.boxes[0], edit free, phases) }
  for number in 0..rng.below(5) {
    from = pick_socket(edit rng, edit free)
    if rng.below(2) == 0 {
      rig.cables.push(cable("run{number}", "pin", from))
      free.push("run{number}")
    } else {
      var pack = DistributionBox { name: "pack{number}", from, plug: "pin", amps: 20, outlets: [] }
      for _ in 0..1 + rng.below(3) { add_outlet(edit rng, edit pack, edit free, none) }
      rig.boxes.push(pack)
    }
  }

  for number in 0..2 + rng.below(4) {
    (name, from) = ("unit{number}", pick_socket(edit rng, edit free))
    var fixture = if rng.below(3) == 0 { lamp(name, from) } else { led(name, from) }
    dimmers = Model { rig, venue }.dimmers(from)
    if dimmers.last() is some(dimmer) { fixture.channel = dimmer }
    rig.fixtures.push(fixture)
  }

  write_show(edit rng, edit rig)
  (rig, venue)
}

fn add_outlet(edit rng: Rng, edit box: DistributionBox, edit free: List<Text>, phases: Phases?) {
  name = "{box.outlets.size}"
  box.outlets.push(Outlet { ..outlet(name, phases), dimmer: rng.below(5) > 0 })
  free.push("{box.name}/{name}")
}

// Sometimes the socket stays on the list, to be given out again.
fn pick_socket(edit rng: Rng, edit free: List<Text>) -> Text {
  if rng.below(3) == 0 { pick(edit rng, free) } else { free.remove(rng.below(free.size)) }
}

// Runs that end in three-way splitters, on outlets of mixed strength. Some have an empty cable on
// them, and some have fixtures that are never lit.
pub fn random_branching_rig(seed: u32) -> (Rig, Venue) {
  var rng = random.new(seed), rig = sample_rig([])
  rig.tables.cable_types["twofer"].sockets = 3
  rig.boxes[0].outlets = []
  dimmer = rng.below(3) == 0
  for number in 0..4 + rng.below(4) {
    plain = outlet("{number}", pick(edit rng, dimmer_phases))
    rig.boxes[0].outlets.push(Outlet { ..plain, breaker: pick(edit rng, outlet_breakers), dimmer })
    if rng.below(3) > 0 {
      add_run(edit rng, edit rig, "run{number}", "pd/{number}", dimmer)
    }
  }

  write_show(edit rng, edit rig)
  for unlit in rig.fixtures.filter_map(fixture => fixture.channel) {
    if rng.below(6) == 0 { take_out_channel(edit rig.show, unlit) }
  }

  (rig, sample_venue(pick(edit rng, breakers)))
}

fn add_run(edit rng: Rng, edit rig: Rig, name: Str, from: Str, is_dimmed: Bool) {
  run = cable(name, "pin", from, pick(edit rng, lengths[..3]))
  rig.cables.push(Cable { ..run, bundle: 1 + rng.below(2) })
  if rng.below(6) == 0 { return }

  splitter = "{name} splitter"
  rig.cables.push(cable(splitter, "twofer", name))
  for number in 0..2 + rng.below(2) {
    var socket = splitter
    if rng.below(3) == 0 {
      socket = "{name} tail{number}"
      rig.cables.push(cable(socket, "pin", splitter))
      if rng.below(2) == 0 { continue }
    }

    unit = "{name} unit{number}"
    var fixture = if rng.below(2) == 0 { lamp(unit, socket) } else { led(unit, socket) }
    if is_dimmed { fixture.channel = name }
    rig.fixtures.push(fixture)
  }
}
