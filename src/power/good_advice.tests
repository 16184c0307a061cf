// Has the model check that the moves for made-up rigs split no run without need, and miss no plain
// cure.
import ./any_choice { choices_among, could_focus }
import ./model { Model }
import ./paperwork { Rig, Venue }
import ./random_rig {
  random_branching_rig, random_dimmed_rig, random_range, random_rig, random_small_rig,
}
import ./suggestions { Replug, Suggestion, apply }
import ./verdict { judge }

// Returns how many of a made-up rig's moves take a piece off a run.
fn expect_no_sound_run_split(made_up: (Rig, Venue)) -> Int {
  (rig, venue) = made_up
  plain = Model { rig, venue }
  advice = judge(rig, venue).advice else return 0
  pieces = advice.moves
    .flat_map(move => move.replugs)
    .filter(replug => plain.run_of(replug.part) != replug.part)
  for piece in pieces { expect plain.is_overfull(plain.run_of(piece.part)) }

  pieces.size
}

test "a piece is only taken off an overfull run" {
  set_time_limit(120s)
  var pieces = 0
  for seed in 0..1000 {
    pieces += expect_no_sound_run_split(random_branching_rig(u32(seed)))
    pieces += expect_no_sound_run_split(random_rig(u32(seed)))
    pieces += expect_no_sound_run_split(random_dimmed_rig(u32(seed)))
  }

  expect pieces >= 100
}

// The overload with these moves made, added up over every part, phase and checked cue.
fn overload_left(before: Model, moves: [Suggestion]) -> Int {
  after = Model { ..before, rig: apply(before.rig, moves) }
  var total = 0
  for part in after.names() {
    limit = after.limit(part)
    for letter in after.letters(part).chars {
      for cue, load in after.loads(part, "{letter}") {
        if after.is_checked(cue) { total += max(load - limit, 0) }
      }
    }
  }

  total
}

// Whether all that feeds the new sockets has room, whichever of these moves are made.
fn is_room_for(before: Model, moves: [Suggestion]) -> Bool {
  for chosen in choices_among(moves) {
    after = Model { ..before, rig: apply(before.rig, chosen) }
    for replug in chosen.flat_map(move => move.replugs) {
      if not could_focus(before, replug) { return false }
      letter = before.letters(replug.to)
      for part in before.chain(replug.to) {
        was = before.loads(part, letter)
        for cue, load in after.loads(part, letter) {
          if load > max(before.limit(part), was[cue]) { return false }
        }
      }
    }
  }

  true
}

// The moves, with the whole run going where `move` sends this piece, and no other that touches it.
fn with_run_whole(
  plain: Model,
  moves: [Suggestion],
  move: Suggestion,
  piece: Replug,
) -> List<Suggestion> {
  run = plain.run_of(piece.part)
  outlet = plain.chain(run)[1]
  replugs = move.replugs.map(replug => if replug == piece {
    Replug { part: run, from: outlet, to: piece.to }
  } else {
    Replug { ..replug, to: outlet }
  })

  moves.filter(
    other => other.replugs.all(
      replug => not (plain.chain(replug.from) + plain.chain(replug.to)).has(run)
    )
  ) + [Suggestion { ..move, replugs }]
}

// Returns how many pieces a made-up rig's moves take away from their runs.
fn expect_no_needless_split(seed: u32) -> Int {
  (branching, venue) = random_branching_rig(seed)
  var rig = branching, pieces = 0
  rig.tables.max_drop_percent = 99  // So only a lack of room can make a whole run's move unsafe.
  plain = Model { rig, venue, range: random_range(seed, rig) }
  advice = judge(rig, venue, plain.range).advice else return 0
  for move in advice.moves {
    for piece in move.replugs {
      run = plain.run_of(piece.part)
      if run == piece.part or plain.chain(piece.to).has(run) { continue }
      instead = with_run_whole(plain, advice.moves, move, piece)
      expect overload_left(plain, instead) > overload_left(plain, advice.moves)
        or not is_room_for(plain, instead)
      pieces += 1
    }
  }

  pieces
}

test "no piece goes where its whole run could safely go instead and do as much good" {
  set_time_limit(120s)
  expect List.filled_by(1000, seed => expect_no_needless_split(u32(seed))).sum() >= 100
}

// Tries each whole run in each outlet that has its voltage and its number of phases.
fn can_one_move_cure(rig: Rig, venue: Venue) -> Bool {
  plain = Model { rig, venue }
  outlets = plain.names().filter(name => name.contains("/"))
  runs =
    rig.cables.map(run => (run.name, run.from)) + rig.fixtures.map(unit => (unit.name, unit.from))
  free = outlets.filter(name => runs.all(((_, from)) => from != name))
  for (part, from) in runs {
    if not outlets.has(from) or rig.boxes.any(box => box.from == part) { continue }
    for to in free {
      if plain.letters(to).size != plain.letters(from).size { continue }
      if plain.volts(to) != plain.volts(from) { continue }
      move = Suggestion { replugs: [Replug { part, from, to }], stays_at_box: false, eases: [] }
      if judge(apply(rig, [move]), venue).fits { return true }
    }
  }

  false
}

// The claims would allow a search that never finds a move.
test "there's advice whenever moving one run would make the rig fit" {
  set_time_limit(120s)
  var curable = 0
  for seed in 0..300 {
    (rig, venue) = random_small_rig(u32(seed))
    found = judge(rig, venue)
    if found.overloads.is_empty() or not can_one_move_cure(rig, venue) { continue }
    expect found.advice is not none
    curable += 1
  }

  expect curable >= 10
}
