import ./connections { Fault }
import ./model { Model }
import ./paperwork { DistributionBox, Outlet, Rig, Venue }
import ./random_rig {
  random_branching_rig, random_dimmed_rig, random_range, random_rig, random_small_rig,
}
import ./ranges { CueRange }
import ./sample_rig { cable, cue, lamp, led, outlet, sample_rig, sample_venue }
import ./varied_rig { random_miswired_rig, random_varied_rig }
import ./verdict { judge }

test "a swap names both plugs, and the overload that it eases" {
  var rig = sample_rig([lamp("x", "pd/a1"), lamp("y", "pd/a2"), led("z", "pd/b1")])
  rig.boxes[0].outlets.truncate(3)
  advice = judge(rig, sample_venue(20)).advice else panic("no advice")
  swapped = Suggestion {
    replugs: [
      Replug { part: "x", from: "pd/a1", to: "pd/b1" },
      Replug { part: "z", from: "pd/b1", to: "pd/a1" },
    ],
    stays_at_box: true,
    eases: [Eased { part: "main", phase: :a }],
  }

  expect advice.moves == [swapped] and advice.then_fits
}

fn replugs_for(rig: Rig, venue: Venue, range: CueRange = CueRange {}) -> List<Text> {
  advice = judge(rig, venue, range).advice else return []
  advice.moves.flat_map(move => move.replugs.map(replug => "{replug.part} to {replug.to}"))
}

test "a spare run whose plug doesn't fit is passed over for one that's live" {
  rig = sample_rig(
    [lamp("x", "twofer"), lamp("y", "twofer")],
    [
      cable("twofer", "twofer", "pd/a1"),
      cable("dead", "adapter", "pd/b1"),
      cable("live", "pin", "pd/c1"),
    ],
  )
  expect replugs_for(rig, sample_venue()) == ["x to live"]
}

test "a spare box is used only if it can be plugged in" {
  var rig = sample_rig([lamp("x", "pd/a1"), lamp("y", "pd/a2")])
  rig.boxes[0].outlets.truncate(3)
  rig.boxes.push(DistributionBox {
    name: "spare",
    from: "pd/b1",
    plug: "pin",
    amps: 20,
    outlets: [outlet("1", none)],
  })

  expect replugs_for(rig, sample_venue(20)) == ["x to spare/1"]

  if each(true, false) { rig.boxes[1].plug = "edison" } else { rig.boxes[0].outlets[2].sockets = 0 }
  expect replugs_for(rig, sample_venue(20)).is_empty()
}

test "neither plug of a swap goes to an outlet that has no socket for it" {
  var rig = sample_rig([lamp("x", "pd/a1"), led("y", "pd/a2"), led("z", "pd/b1")])
  rig.boxes[0].outlets.truncate(3)
  expect replugs_for(rig, sample_venue(15)) == ["x to pd/b1", "z to pd/a1"]

  rig.boxes[0].outlets[each(0, 2)].sockets = 0
  expect replugs_for(rig, sample_venue(15)).is_empty()
}

test "a box whose feeder needs an adapter still gets moves among its own outlets" {
  var venue = sample_venue(20)
  venue.supplies[0].socket = "lugs"
  expect replugs_for(sample_rig([lamp("x", "pd/a1"), lamp("y", "pd/a2")]), venue) == ["x to pd/b1"]
}

test "a move for a range passes over a phase that's busy outside it" {
  var rig = sample_rig([lamp("x", "pd/a1"), lamp("y", "pd/a2"), lamp("z", "pd/b1")])
  rig.show.cues = [cue("1", ["x", "z"]), cue("2", ["x", "y"]), cue("3", ["y", "z"])]
  range = CueRange { from: "2", to: "2" }
  expect replugs_for(rig, sample_venue(20), range) == ["x to pd/c1"]

  rig.boxes[0].outlets.retain(each => each.name != "c1")
  expect replugs_for(rig, sample_venue(20), range).is_empty()
}

test "an overload outside the range gets no move, and doesn't take the free socket" {
  var rig = sample_rig([lamp("x", "pd/a1"), lamp("y", "pd/a2")])
  rig.boxes[0].outlets[0].breaker = 5
  rig.boxes[0].outlets[1].breaker = 10
  rig.show.cues = [cue("1", ["x"]), cue("2", ["y"])]
  expect replugs_for(rig, sample_venue()) == ["x to pd/b1", "y to pd/b2"]
  expect replugs_for(rig, sample_venue(), CueRange { from: "2" }) == ["y to pd/b1"]
}

fn patches_in(rig: Rig, venue: Venue) -> List<Text> {
  advice = judge(rig, venue).advice else panic("no advice")
  advice.moves.flat_map(
    move => move.patches.map(patch => "{patch.channel else "full"} to {patch.dimmer}")
  )
}

test "a patch names the dimmer, and not the spare run that the plug goes into" {
  var rig = sample_rig(
    [lamp("x", "twofer"), Fixture { ..lamp("y", "twofer"), channel: "x" }],
    [cable("twofer", "twofer", "pd/a1"), cable("spare", "pin", "pd/c1")],
  )
  rig.show.cues = [cue("1", ["x"])]
  for outlet in [0, 4] { rig.boxes[0].outlets[outlet].dimmer = true }
  expect replugs_for(rig, sample_venue()) == ["x to spare"]
  expect patches_in(rig, sample_venue()) == ["x to pd/c1"]
}

test "an empty cable that's swapped gets no patch" {
  var rig = sample_rig([lamp("x", "pd/a1"), lamp("y", "pd/a2")], [cable("empty", "pin", "pd/b1")])
  rig.boxes[0].outlets.truncate(3)
  for outlet in [0, 2] { rig.boxes[0].outlets[outlet].dimmer = true }
  expect replugs_for(rig, sample_venue(20)) == ["x to pd/b1", "empty to pd/a1"]
  expect patches_in(rig, sample_venue(20)) == ["x to pd/b1"]
}

test "a dimmer that fed the circuit already gets no patch" {
  var rig = sample_rig([lamp("x", "pack/1")])
  rig.boxes[0].outlets.truncate(1)
  rig.boxes.push(DistributionBox {
    name: "pack",
    from: "pd/a1",
    plug: "pin",
    amps: 20,
    outlets: [Outlet { ..outlet("1", none), breaker: 10 }, outlet("2", none)],
  })

  for edit box in rig.boxes {
    for edit each in box.outlets { each.dimmer = true }
  }

  expect patches_in(rig, sample_venue()) == ["x to pack/2"]
}

fn expect_no_harm(before: Model, chosen: [Suggestion]) {
  after = Model { ..before, rig: apply(before.rig, chosen) }
  eased = chosen.flat_map(move => move.eases)
  for part in before.names() {
    limit = before.limit(part)
    for phase in Phase.all {
      was = before.loads(part, phase.letter)
      var is_eased = false
      for cue, load in after.loads(part, phase.letter) {
        // A cable that moves takes its own load with it to its new phase.
        carried = if before.letters(part) == after.letters(part) {
          was[cue]
        } else {
          before.loads(part, before.letters(part).first_bytes(1))[cue]
        }

        expect load <= max(limit, carried)
        is_eased = is_eased or (before.is_checked(cue) and was[cue] > max(limit, load))
      }

      expect is_eased or not eased.has(Eased { part, phase })
    }
  }

  most = before.rig.tables.max_drop_percent.units
  for fixture in before.rig.fixtures {
    expect before.drops(fixture.name).any(drop => drop > most)
      or after.drops(fixture.name).all(drop => drop <= most)
    if before.range != (CueRange {}) {
      expect before.worst_drop(fixture.name).0 > most or after.worst_drop(fixture.name).0 <= most
    }
  }

  old_faults = judge(before.rig, before.venue).faults
  expect judge(after.rig, after.venue).faults
    .all(fault => old_faults.any(earlier => is_left_from(fault, earlier)))
  for replug in chosen.flat_map(move => move.replugs) {
    (was, now) = (before.chain(replug.part), after.chain(replug.part))
    expect old_faults.all(fault => was.has(fault.part) or not now.has(fault.part))
    expect could_focus(before, replug)
  }
}

fn could_focus(before: Model, replug: Replug) -> Bool {
  if not has_never_lit(before, replug) { return true }
  (was, load) = (before.chain(replug.part), before.load_at_full(replug.part))
  before.chain(replug.to).all(part => was.has(part) or load <= before.limit(part))
}

fn has_never_lit(plain: Model, replug: Replug) -> Bool {
  plain.fixtures_on(replug.part).any(fixture => plain.is_never_lit(fixture))
}

// A fault may go with its circuit to other phases, and a crowded outlet may lose a plug.
fn is_left_from(fault: Fault, earlier: Fault) -> Bool {
  fault.part == earlier.part and match (fault.flaw, earlier.flaw) {
    (:wrong_phase_count(_, now), :wrong_phase_count(_, was)) => now.count == was.count
    (:too_many_plugs(now, _), :too_many_plugs(was, _)) => now <= was
    else => fault.flaw == earlier.flaw
  }
}

fn choices_among(moves: [Suggestion]) -> List<List<Suggestion>> {
  var choices: List<List<Suggestion>> = [[]]
  for move in moves { choices += choices.map(choice => choice + [move]) }

  choices[1..]
}

// Tries every choice among a made-up rig's moves, and returns the moves.
fn try_every_choice(made_up: (Rig, Venue), range: CueRange = CueRange {}) -> List<Suggestion> {
  (rig, venue) = made_up
  advice = judge(rig, venue, range).advice else return []
  for move in advice.moves {
    expect not move.eases.is_empty()
    expect move.stays_at_box == (move.replugs[0].from.cut('/').0 == move.replugs[0].to.cut('/').0)
  }

  for chosen in choices_among(advice.moves) { expect_no_harm(Model { rig, venue, range }, chosen) }

  advice.moves
}

test "any choice of moves helps, and adds no overload, drop or fault" (seed: u32) {
  _ = try_every_choice(random_rig(seed))
}

test "the made-up rigs call for swaps, distant moves and several moves at once" {
  set_time_limit(120s)
  plans = List.filled_by(300, seed => try_every_choice(random_rig(u32(seed))))
  expect plans.count(plan => plan.size > 1) >= 10
  expect plans.count(plan => plan.any(move => move.replugs.size == 2)) >= 10
  expect plans.count(plan => plan.any(move => not move.stays_at_box)) >= 10
}

test "moves are as safe with curves, filaments and three-phase fixtures" (seed: u32) {
  set_time_limit(120s)
  _ = try_every_choice(random_varied_rig(seed))
}

test "moves are as safe on a rig that's miswired" (seed: u32) {
  set_time_limit(120s)
  _ = try_every_choice(random_miswired_rig(seed))
}

test "moves are as safe with weak outlets, spare cables and never-lit fixtures" {
  set_time_limit(120s)
  var never_lit = 0
  for seed in 0..400 {
    (rig, venue) = random_branching_rig(u32(seed))
    replugs = try_every_choice((rig, venue)).flat_map(move => move.replugs)
    never_lit += replugs.count(replug => has_never_lit(Model { rig, venue }, replug))
  }

  expect never_lit >= 10
}

test "moves for a range help there, and do no harm in any cue of the show" (seed: u32) {
  set_time_limit(120s)
  (rig, venue) = random_rig(seed)
  _ = try_every_choice((rig, venue), random_range(seed, rig))
}

test "some made-up ranges get other moves than their whole shows, and those are as safe" {
  set_time_limit(120s)
  var different = 0
  for seed in 0..1000 {
    (rig, venue) = random_rig(u32(seed))
    range = random_range(u32(seed), rig)
    if judge(rig, venue, range).advice?.moves == judge(rig, venue).advice?.moves { continue }
    if not try_every_choice((rig, venue), range).is_empty() { different += 1 }
  }

  expect different >= 10
}

test "a circuit that has the wrong number of phases takes that fault with it" {
  expect not try_every_choice(random_miswired_rig(4_294_967_295)).is_empty()
}

test "the varied rigs call for moves of three-phase circuits, and several moves at once" {
  set_time_limit(120s)
  plans = List.filled_by(100, seed => try_every_choice(random_varied_rig(u32(seed))))
  expect plans.count(plan => plan.size > 1) >= 10
  expect plans.count(plan => plan.any(move => move.replugs[0].to.contains("/m"))) >= 10
}

// Besides the part and what it feeds, its dimmers may have only the cables that lead to it or that
// feed a box.
fn expect_dimmer_of_its_own(after: Model, replug: Replug) {
  dimmers = after.dimmers(replug.part)
  expect dimmers.is_empty() == after.dimmers(replug.from).is_empty()

  feeds = after.chain(replug.to) + after.rig.boxes.flat_map(box => after.chain(box.name))
  for other in after.rig.cables.map(each => each.name) + after.rig.fixtures.map(each => each.name) {
    if feeds.has(other) or after.chain(other).has(replug.part) { continue }
    expect not after.dimmers(other).any(dimmer => dimmers.has(dimmer))
  }
}

fn try_every_choice_on_dimmers(made_up: (Rig, Venue)) -> List<Suggestion> {
  (rig, venue) = made_up
  advice = judge(rig, venue).advice else return []
  for chosen in choices_among(advice.moves) {
    after = Model { rig: apply(rig, chosen), venue }
    for replug in chosen.flat_map(move => move.replugs) { expect_dimmer_of_its_own(after, replug) }
    expect judge(after.rig, venue) succeeds
  }

  advice.moves
}

test "any choice of moves can be judged, and gives each dimmed circuit its own dimmer" (seed: u32) {
  _ = try_every_choice_on_dimmers(random_dimmed_rig(seed))
}

test "the made-up dimmed rigs call for swaps, moves to packs and several moves at once" {
  set_time_limit(120s)
  plans = List.filled_by(2000, seed => try_every_choice_on_dimmers(random_dimmed_rig(u32(seed))))
  expect plans.count(plan => plan.size > 1) >= 10
  expect plans.count(plan => plan.any(move => move.replugs.size == 2)) >= 10
  expect plans.count(plan => plan.any(move => move.replugs[0].to.starts_with("pack"))) >= 10
}

// Puts the first fixture on a cable that's too weak for it, so that any move off that would help.
fn with_weak_lead(made_up: (Rig, Venue)) -> (Rig, Venue) {
  var rig = made_up.0
  rig.tables.cable_types["weak"] = rig.tables.cable_types["pin"]
  rig.tables.cable_types["weak"].amps = 1
  rig.cables.push(cable("lead", "weak", rig.fixtures[0].from))
  rig.fixtures[0].from = "lead"
  (rig, made_up.1)
}

test "a circuit has its own dimmer even if its move empties a cable" {
  set_time_limit(120s)
  plans = List.filled_by(
    2000,
    seed => try_every_choice_on_dimmers(with_weak_lead(random_dimmed_rig(u32(seed)))),
  )
  expect plans.count(plan => plan.any(move => move.replugs[0].from == "lead")) >= 10
}

// The patches that a move calls for, going by the rig before and after it.
fn patches_for(move: Suggestion, before: Model, after: Model) -> List<Repatch> {
  var patches = List<Repatch>()
  for replug in move.replugs {
    for dimmer in after.dimmers(replug.part).reversed() {
      if before.dimmers(replug.part).has(dimmer) { continue }
      for fixture in after.rig.fixtures.filter(each => after.chain(each.name).has(dimmer)) {
        patches.push_unique(Repatch { dimmer, channel: fixture.channel })
      }
    }
  }

  patches
}

// Takes away one of a dimmed rig's channels, and checks the patches under every choice of moves.
fn try_every_repatch(seed: u32) -> List<Suggestion> {
  (dimmed, venue) = random_dimmed_rig(seed)
  var rig = dimmed
  unpatched = "pd/{seed % 5}"
  for edit fixture in rig.fixtures {
    if fixture.channel == unpatched { fixture.channel = none }
  }

  for edit look in rig.show.cues { look.levels.retain((channel, _) => channel != unpatched) }

  advice = judge(rig, venue).advice else return []
  for chosen in choices_among(advice.moves) {
    (before, after) = (Model { rig, venue }, Model { rig: apply(rig, chosen), venue })
    for move in chosen { expect move.patches == patches_for(move, before, after) }
  }

  advice.moves
}

test "a move patches just the dimmers that newly feed its fixtures, supply first" (seed: u32) {
  _ = try_every_repatch(seed)
}

test "the made-up rigs call for no patch, one to full, and several for a plug or a swap" {
  set_time_limit(120s)
  made = List.filled_by(2000, seed => try_every_repatch(u32(seed))).flat_map(plan => plan)
  expect made.count(move => move.patches.is_empty()) >= 10
  expect made.count(move => move.patches.any(patch => patch.channel is none)) >= 10
  expect made.count(move => move.replugs.size == 1 and move.patches.size > 1) >= 10
  expect made.count(move => move.replugs.size == 2 and move.patches.size > 1) >= 10
}

// Returns how many of a made-up rig's moves take a piece off a run.
fn expect_no_sound_run_split(made_up: (Rig, Venue)) -> Int {
  (rig, venue) = made_up
  plain = Model { rig, venue }
  advice = judge(rig, venue).advice else return 0
  pieces = advice.moves
    .flat_map(move => move.replugs)
    .filter(replug => plain.run_of(replug.part) != replug.part)
  for piece in pieces { expect plain.is_overfull(plain.run_of(piece.part)) }

  pieces.size
}

test "a piece is only taken off an overfull run" {
  set_time_limit(120s)
  var pieces = 0
  for seed in 0..1000 {
    pieces += expect_no_sound_run_split(random_branching_rig(u32(seed)))
    pieces += expect_no_sound_run_split(random_rig(u32(seed)))
    pieces += expect_no_sound_run_split(random_dimmed_rig(u32(seed)))
  }

  expect pieces >= 100
}

// The overload with these moves made, added up over every part, phase and checked cue.
fn overload_left(before: Model, moves: [Suggestion]) -> Int {
  after = Model { ..before, rig: apply(before.rig, moves) }
  var total = 0
  for part in after.names() {
    limit = after.limit(part)
    for letter in after.letters(part).chars {
      for cue, load in after.loads(part, "{letter}") {
        if after.is_checked(cue) { total += max(load - limit, 0) }
      }
    }
  }

  total
}

// Whether all that feeds the new sockets has room, whichever of these moves are made.
fn is_room_for(before: Model, moves: [Suggestion]) -> Bool {
  for chosen in choices_among(moves) {
    after = Model { ..before, rig: apply(before.rig, chosen) }
    for replug in chosen.flat_map(move => move.replugs) {
      if not could_focus(before, replug) { return false }
      letter = before.letters(replug.to)
      for part in before.chain(replug.to) {
        was = before.loads(part, letter)
        for cue, load in after.loads(part, letter) {
          if load > max(before.limit(part), was[cue]) { return false }
        }
      }
    }
  }

  true
}

// The moves, with the whole run going where `move` sends this piece, and no other that touches it.
fn with_run_whole(
  plain: Model,
  moves: [Suggestion],
  move: Suggestion,
  piece: Replug,
) -> List<Suggestion> {
  run = plain.run_of(piece.part)
  outlet = plain.chain(run)[1]
  replugs = move.replugs.map(replug => if replug == piece {
    Replug { part: run, from: outlet, to: piece.to }
  } else {
    Replug { ..replug, to: outlet }
  })

  moves.filter(
    other => other.replugs.all(
      replug => not (plain.chain(replug.from) + plain.chain(replug.to)).has(run)
    )
  ) + [Suggestion { ..move, replugs }]
}

// Returns how many pieces a made-up rig's moves take away from their runs.
fn expect_no_needless_split(seed: u32) -> Int {
  (branching, venue) = random_branching_rig(seed)
  var rig = branching, pieces = 0
  rig.tables.max_drop_percent = 99  // So only a lack of room can make a whole run's move unsafe.
  plain = Model { rig, venue, range: random_range(seed, rig) }
  advice = judge(rig, venue, plain.range).advice else return 0
  for move in advice.moves {
    for piece in move.replugs {
      run = plain.run_of(piece.part)
      if run == piece.part or plain.chain(piece.to).has(run) { continue }
      instead = with_run_whole(plain, advice.moves, move, piece)
      expect overload_left(plain, instead) > overload_left(plain, advice.moves)
        or not is_room_for(plain, instead)
      pieces += 1
    }
  }

  pieces
}

test "no piece goes where its whole run could safely go instead and do as much good" {
  set_time_limit(120s)
  expect List.filled_by(1000, seed => expect_no_needless_split(u32(seed))).sum() >= 100
}

// Tries each whole run in each outlet that has its voltage and its number of phases.
fn can_one_move_cure(rig: Rig, venue: Venue) -> Bool {
  plain = Model { rig, venue }
  outlets = plain.names().filter(name => name.contains("/"))
  runs =
    rig.cables.map(run => (run.name, run.from)) + rig.fixtures.map(unit => (unit.name, unit.from))
  free = outlets.filter(name => runs.all(((_, from)) => from != name))
  for (part, from) in runs {
    if not outlets.has(from) or rig.boxes.any(box => box.from == part) { continue }
    for to in free {
      if plain.letters(to).size != plain.letters(from).size { continue }
      if plain.volts(to) != plain.volts(from) { continue }
      move = Suggestion { replugs: [Replug { part, from, to }], stays_at_box: false, eases: [] }
      if judge(apply(rig, [move]), venue).fits { return true }
    }
  }

  false
}

// The claims would allow a search that never finds a move.
test "there's advice whenever moving one run would make the rig fit" {
  set_time_limit(120s)
  var curable = 0
  for seed in 0..300 {
    (rig, venue) = random_small_rig(u32(seed))
    found = judge(rig, venue)
    if found.overloads.is_empty() or not can_one_move_cure(rig, venue) { continue }
    expect found.advice is not none
    curable += 1
  }

  expect curable >= 10
}
