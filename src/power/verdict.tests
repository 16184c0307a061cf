import ./mistake { Mistake }
import ./model { Model }
import ./paperwork { Fixture }
import ./random_rig { random_dimmed_rig, random_range, random_rig }
import ./sample_rig { cable, cue, lamp, led, sample_rig, sample_venue, take_out_channel }
import ./varied_rig { random_miswired_rig, random_varied_rig }

test "the same rig fits one venue and not a smaller one" {
  var rig = sample_rig([lamp("key", "pd/a1"), lamp("fill", "pd/a2")])
  rig.show.cues = [cue("1", ["key"]), cue("2", ["key", "fill"]), cue("3", [])]
  expect judge(rig, sample_venue(25)).fits

  small = judge(rig, sample_venue(20))
  expect not small.fits
  expect small.overloads == [
    Reading {
      part: "main",
      phase: :a,
      cue: "2",
      amps: 20,
      limit: 16,
      limited_by: "20 A breaker at 80%",
    },
  ]
}

test "dark fixtures alone can overload a supply, even with no cues" {
  var rig = sample_rig([led("x", "pd/a1"), led("y", "pd/a2")])
  rig.show.cues = []
  found = judge(rig, sample_venue(1))
  expect found.overloads is [Reading { part: "main", cue: "(dark)", .. }]
  expect found.overloads[0].amps == 1
  expect found.never_lit == ["x", "y"]
}

test "a connector limits a circuit whose breaker and cable would hold" {
  var rig = sample_rig(
    [lamp("key", "y1"), led("wash", "y2"), led("spare", "y2")],
    [cable("run", "adapter", "pd/a1"), cable("y1", "twofer", "run"), cable("y2", "twofer", "y1")],
  )
  rig.boxes[0].outlets[0].socket = "edison"
  rig.show.cues = [cue("1", ["key", "wash"])]
  expect judge(rig, sample_venue()).overloads == [
    Reading {
      part: "run",
      phase: :a,
      cue: "1",
      amps: 15.5,
      limit: 15,
      limited_by: "15 A edison connector",
    },
  ]
}

test "a fault alone fails a rig, and its load is still counted" {
  found = judge(sample_rig([led("x", "pd/a1"), led("y", "pd/a1")]), sample_venue())
  expect not found.fits and found.overloads.is_empty() and found.drops.is_empty()
  expect found.readings[0].part == "main" and found.readings[0].amps == 10
}

test "a drop alone fails a rig, as soon as it's over the limit" {
  expect judge(
    sample_rig([lamp("key", "run")], [cable("run", "pin", "pd/a1", 149)]),
    sample_venue(),
  ).fits

  found =
    judge(sample_rig([lamp("key", "run")], [cable("run", "pin", "pd/a1", 149.01)]), sample_venue())
  expect not found.fits
  expect found.drops == [Drop { fixture: "key", cue: "full", percent: 5.01, limit: 5 }]
}

test "a second supply has its own voltage and its own loads" {
  var venue = sample_venue()
  venue.supplies.push(paperwork.Supply {
    name: "wall",
    volts_to_neutral: 240,
    phases: :a,
    breaker: 10,
    socket: "pin",
  })

  found = judge(sample_rig([led("x", "wall")]), venue)
  expect found.readings.map(reading => "{reading.part} {reading.amps}") == ["wall 2.500", "x 2.500"]
}

fn summary(found: [Reading]) -> List<Text> {
  found
    .map(each => "{each.part} {each.phase.letter} {each.cue} {each.amps.units} {each.limit.units}")
    .sorted()
}

fn expect_agrees_with_model(made_up: (Rig, Venue), range: CueRange = CueRange {}) -> Verdict {
  (rig, venue) = made_up
  plain = Model { rig, venue, range }
  var loaded = List<Text>(), overloaded = List<Text>()
  for name in plain.names() {
    for letter in ["A", "B", "C"] {
      (load, worst_cue) = plain.worst(plain.loads(name, letter))
      line = "{name} {letter} {worst_cue} {load} {plain.limit(name)}"
      if load > 0 { loaded.push(line) }
      if load > plain.limit(name) { overloaded.push(line) }
    }
  }

  found = judge(rig, venue, range)
  expect summary(found.readings) == loaded.sorted()
  expect summary(found.overloads) == overloaded.sorted()

  worst_drops = rig.fixtures.map(fixture => (fixture.name, plain.worst_drop(fixture.name)))
  expect found.drops.map(drop => (drop.fixture, (drop.percent.units, drop.cue)))
    == worst_drops.filter(((_, (hundredths, _))) => hundredths > rig.tables.max_drop_percent.units)
  expect found.drops.all(drop => drop.limit == rig.tables.max_drop_percent)

  faults = plain.names().flat_map(part => plain.flaws(part).map(flaw => Fault { part, flaw }))
  expect found.faults.sorted_by(fault => fault.part) == faults.sorted_by(fault => fault.part)
  expect found.fits == (overloaded.is_empty() and faults.is_empty() and found.drops.is_empty())

  unlit = rig.fixtures.filter(fixture => plain.is_never_lit(fixture))
  expect found.never_lit == unlit.map(fixture => fixture.name)
  found
}

test "verdicts agree with the model" (seed: u32) { _ = expect_agrees_with_model(random_rig(seed)) }

test "they agree with curves, filaments, three-phase fixtures and other tables" (seed: u32) {
  _ = expect_agrees_with_model(random_varied_rig(seed))
}

test "they agree on miswired rigs, and so does what the advice foresees" (seed: u32) {
  (rig, venue) = random_miswired_rig(seed)
  advice = expect_agrees_with_model((rig, venue)).advice else return
  after = expect_agrees_with_model((suggestions.apply(rig, advice.moves), venue))
  expect advice.then_fits == after.fits and advice.overloads_left == after.overloads
  expect advice.drops_left == after.drops
}

test "they agree on a range of cues, and so does what the advice foresees" (seed: u32) {
  (rig, venue) = if seed % 2 == 0 { random_rig(seed) } else { random_miswired_rig(seed) }
  range = random_range(seed, rig)
  advice = expect_agrees_with_model((rig, venue), range).advice else return
  after = expect_agrees_with_model((suggestions.apply(rig, advice.moves), venue), range)
  expect advice.then_fits == after.fits and advice.overloads_left == after.overloads
  expect advice.drops_left == after.drops
}

test "a level that tracks in from before the range counts toward its overloads" {
  var rig = sample_rig([lamp("key", "pd/a1"), lamp("fill", "pd/a2")])
  rig.show.cues = [cue("1", ["key"]), cue("2", ["fill"]), cue("3", [])]
  range = CueRange { from: "3" }
  expect judge(rig, sample_venue(20), range).fits

  rig.show.tracking = true
  expect summary(judge(rig, sample_venue(20), range).overloads) == ["main A 3 20000 16000"]
}

test "a mistake in the paperwork is named before one in the range" {
  rig = sample_rig([lamp("key", "nowhere")])
  expect judge(rig, sample_venue(), CueRange { to: "bows" }) fails Mistake { item: "key", .. }
}

test "of two cues whose drops round to the same percentage, the worse is named" {
  found = expect_agrees_with_model(random_miswired_rig(1_884_080_245))
  expect found.drops[0].percent == 7.49 and found.drops[0].cue == "q3"
}

test "the miswired rigs have every kind of fault" {
  set_time_limit(120s)
  flaws = List
    .filled_by(100, seed => expect_agrees_with_model(random_miswired_rig(u32(seed))))
    .flat_map(found => found.faults.map(fault => fault.flaw))
  expect flaws.count(flaw => flaw is :wrong_plug(_, _, _)) >= 10
  expect flaws.count(flaw => flaw is :wrong_phase_count(_, _)) >= 10
  expect flaws.count(flaw => flaw is :too_many_plugs(_, _)) >= 10
  expect flaws.count(flaw => flaw is :missing_phase(_)) >= 10
  expect flaws.count(flaw => flaw is :wrong_voltage(_, _, _)) >= 10
}

fn channel_of(fixture: Fixture) -> Text {
  channel = fixture.channel else return "\"{fixture.name}\" has no channel"
  "\"{fixture.name}\" has channel \"{channel}\""
}

// Gives a fixture of a made-up rig another's channel or none, and returns whether that's refused.
fn try_changing_a_channel(seed: u32) -> Bool {
  (dimmed, venue) = random_dimmed_rig(seed)
  var rig = dimmed
  rig.fixtures[0].channel = rig.fixtures.get(Int(seed) % (rig.fixtures.size + 1))?.channel
  if dimmed.fixtures[0].channel is some(was) and rig.fixtures.all(each => each.channel != was) {
    take_out_channel(edit rig.show, was)
  }

  plain = Model { rig, venue }
  pairs = plain.dimmed_pairs()
  _ = judge(rig, venue) catch e {
    expect pairs.any(
      ((dimmer, one, other)) => e.item == dimmer
        and one.channel != other.channel
        and "{e}".ends_with("{channel_of(one)} and {channel_of(other)}")
    )
    return true
  }

  for (_, one, other) in pairs {
    for look in 0..=rig.show.cues.size { expect plain.level(one, look) == plain.level(other, look) }
    expect one.channel == other.channel
  }

  false
}

test "a rig is refused just when two fixtures on a dimmer disagree, and they're named" (seed: u32) {
  _ = try_changing_a_channel(seed)
}

test "some rigs with a changed channel are refused, and some are judged" {
  refusals =
    List.filled_by(300, seed => try_changing_a_channel(u32(seed))).count(is_refused => is_refused)
  expect 30 <= refusals <= 270
}

test "a filament needs a curve even if no fixture uses it" {
  var rig = sample_rig([led("x", "pd/a1")])
  rig.tables.fixture_types["lamp"].lamp_volts = 115
  expect judge(rig, sample_venue()) fails Mistake { item: "lamp", problem: :needs_curve }

  rig.tables.fixture_types["lamp"].curve = [0, 100]
  expect judge(rig, sample_venue()).fits
}
