// Makes every choice among the moves for made-up rigs, and has the model check what comes of each.
import ./connections { Fault }
import ./model { Model }
import ./paperwork { Rig, Venue }
import ./phase { Phase }
import ./random_rig { random_branching_rig, random_dimmed_rig, random_range, random_rig }
import ./ranges { CueRange }
import ./repatches { Repatch }
import ./sample_rig { cable, take_out_channel }
import ./suggestions { Eased, Replug, Suggestion, apply }
import ./varied_rig { random_miswired_rig, random_varied_rig }
import ./verdict { judge }

pub fn choices_among(moves: [Suggestion]) -> List<List<Suggestion>> {
  var choices: List<List<Suggestion>> = [[]]
  for move in moves { choices += choices.map(choice => choice + [move]) }

  choices[1..]
}

// Some of a verdict's moves, and the rig before and after they're made.
data Choice { chosen: List<Suggestion>, before: Model, after: Model }

// Checks every choice among a made-up rig's moves, and returns the moves.
fn try_every_choice<E>(
  made_up: (Rig, Venue),
  check: fn(Choice) fails E,
  range: CueRange = CueRange {},
) -> List<Suggestion> {
  (rig, venue) = made_up
  before = Model { rig, venue, range }
  advice = judge(rig, venue, range).advice else return []
  for chosen in choices_among(advice.moves) {
    check(Choice { chosen, before, after: Model { ..before, rig: apply(rig, chosen) } })
  }

  advice.moves
}

fn expect_safe_help(choice: Choice) {
  (chosen, before, after) = (choice.chosen, choice.before, choice.after)
  for move in chosen {
    expect not move.eases.is_empty()
    expect move.stays_at_box == (move.replugs[0].from.cut('/').0 == move.replugs[0].to.cut('/').0)
  }

  eased = chosen.flat_map(move => move.eases)
  for part in before.names() {
    limit = before.limit(part)
    for phase in Phase.all {
      was = before.loads(part, phase.letter)
      var is_eased = false
      for cue, load in after.loads(part, phase.letter) {
        // A cable that moves takes its own load with it to its new phase.
        carried = if before.letters(part) == after.letters(part) {
          was[cue]
        } else {
          before.loads(part, before.letters(part).first_bytes(1))[cue]
        }

        expect load <= max(limit, carried)
        is_eased = is_eased or (before.is_checked(cue) and was[cue] > max(limit, load))
      }

      expect is_eased or not eased.has(Eased { part, phase })
    }
  }

  most = before.rig.tables.max_drop_percent.units
  for fixture in before.rig.fixtures {
    expect before.drops(fixture.name).any(drop => drop > most)
      or after.drops(fixture.name).all(drop => drop <= most)
    if before.range != (CueRange {}) {
      expect before.worst_drop(fixture.name).0 > most or after.worst_drop(fixture.name).0 <= most
    }
  }

  old_faults = judge(before.rig, before.venue).faults
  expect judge(after.rig, after.venue).faults
    .all(fault => old_faults.any(earlier => is_left_from(fault, earlier)))
  for replug in chosen.flat_map(move => move.replugs) {
    (was, now) = (before.chain(replug.part), after.chain(replug.part))
    expect old_faults.all(fault => was.has(fault.part) or not now.has(fault.part))
    expect could_focus(before, replug)
  }
}

pub fn could_focus(before: Model, replug: Replug) -> Bool {
  if not has_never_lit(before, replug) { return true }
  (was, load) = (before.chain(replug.part), before.load_at_full(replug.part))
  before.chain(replug.to).all(part => was.has(part) or load <= before.limit(part))
}

fn has_never_lit(plain: Model, replug: Replug) -> Bool {
  plain.fixtures_on(replug.part).any(fixture => plain.is_never_lit(fixture))
}

// A fault may go with its circuit to other phases, and a crowded outlet may lose a plug.
fn is_left_from(fault: Fault, earlier: Fault) -> Bool {
  fault.part == earlier.part and match (fault.flaw, earlier.flaw) {
    (:wrong_phase_count(_, now), :wrong_phase_count(_, was)) => now.count == was.count
    (:too_many_plugs(now, _), :too_many_plugs(was, _)) => now <= was
    else => fault.flaw == earlier.flaw
  }
}

test "any choice of moves helps, and adds no overload, drop or fault" (seed: u32) {
  _ = try_every_choice(random_rig(seed), expect_safe_help)
}

test "the made-up rigs call for swaps, distant moves and several moves at once" {
  set_time_limit(120s)
  plans = List.filled_by(300, seed => try_every_choice(random_rig(u32(seed)), expect_safe_help))
  expect plans.count(plan => plan.size > 1) >= 10
  expect plans.count(plan => plan.any(move => move.replugs.size == 2)) >= 10
  expect plans.count(plan => plan.any(move => not move.stays_at_box)) >= 10
}

test "moves are as safe with curves, filaments and three-phase fixtures" (seed: u32) {
  set_time_limit(120s)
  _ = try_every_choice(random_varied_rig(seed), expect_safe_help)
}

test "moves are as safe on a rig that's miswired" (seed: u32) {
  set_time_limit(120s)
  _ = try_every_choice(random_miswired_rig(seed), expect_safe_help)
}

test "moves are as safe with weak outlets, spare cables and never-lit fixtures" {
  set_time_limit(120s)
  var never_lit = 0
  for seed in 0..400 {
    (rig, venue) = random_branching_rig(u32(seed))
    replugs = try_every_choice((rig, venue), expect_safe_help).flat_map(move => move.replugs)
    never_lit += replugs.count(replug => has_never_lit(Model { rig, venue }, replug))
  }

  expect never_lit >= 10
}

test "moves for a range help there, and do no harm in any cue of the show" (seed: u32) {
  set_time_limit(120s)
  (rig, venue) = random_rig(seed)
  _ = try_every_choice((rig, venue), expect_safe_help, random_range(seed, rig))
}

test "some made-up ranges get other moves than their whole shows, and those are as safe" {
  set_time_limit(120s)
  var different = 0
  for seed in 0..1000 {
    (rig, venue) = random_rig(u32(seed))
    range = random_range(u32(seed), rig)
    if judge(rig, venue, range).advice?.moves == judge(rig, venue).advice?.moves { continue }
    if not try_every_choice((rig, venue), expect_safe_help, range).is_empty() { different += 1 }
  }

  expect different >= 10
}

test "a circuit that has the wrong number of phases takes that fault with it" {
  expect not try_every_choice(random_miswired_rig(4_294_967_295), expect_safe_help).is_empty()
}

test "the varied rigs call for moves of three-phase circuits, and several moves at once" {
  set_time_limit(120s)
  plans =
    List.filled_by(100, seed => try_every_choice(random_varied_rig(u32(seed)), expect_safe_help))
  expect plans.count(plan => plan.size > 1) >= 10
  expect plans.count(plan => plan.any(move => move.replugs[0].to.contains("/m"))) >= 10
}

// Besides the part and what it feeds, its dimmers may have only the cables that lead to it or that
// feed a box.
fn expect_dimmer_of_its_own(after: Model, replug: Replug) {
  dimmers = after.dimmers(replug.part)
  expect dimmers.is_empty() == after.dimmers(replug.from).is_empty()

  feeds = after.chain(replug.to) + after.rig.boxes.flat_map(box => after.chain(box.name))
  for other in after.rig.cables.map(each => each.name) + after.rig.fixtures.map(each => each.name) {
    if feeds.has(other) or after.chain(other).has(replug.part) { continue }
    expect not after.dimmers(other).any(dimmer => dimmers.has(dimmer))
  }
}

fn expect_own_dimmers(choice: Choice) {
  for replug in choice.chosen.flat_map(move => move.replugs) {
    expect_dimmer_of_its_own(choice.after, replug)
  }

  expect judge(choice.after.rig, choice.after.venue) succeeds
}

test "any choice of moves can be judged, and gives each dimmed circuit its own dimmer" (seed: u32) {
  _ = try_every_choice(random_dimmed_rig(seed), expect_own_dimmers)
}

test "the made-up dimmed rigs call for swaps, moves to packs and several moves at once" {
  set_time_limit(120s)
  plans =
    List.filled_by(2000, seed => try_every_choice(random_dimmed_rig(u32(seed)), expect_own_dimmers))
  expect plans.count(plan => plan.size > 1) >= 10
  expect plans.count(plan => plan.any(move => move.replugs.size == 2)) >= 10
  expect plans.count(plan => plan.any(move => move.replugs[0].to.starts_with("pack"))) >= 10
}

// Puts the first fixture on a cable that's too weak for it, so that any move off that would help.
fn with_weak_lead(made_up: (Rig, Venue)) -> (Rig, Venue) {
  var rig = made_up.0
  rig.tables.cable_types["weak"] = rig.tables.cable_types["pin"]
  rig.tables.cable_types["weak"].amps = 1
  rig.cables.push(cable("lead", "weak", rig.fixtures[0].from))
  rig.fixtures[0].from = "lead"
  (rig, made_up.1)
}

test "a circuit has its own dimmer even if its move empties a cable" {
  set_time_limit(120s)
  plans = List.filled_by(
    2000,
    seed => try_every_choice(with_weak_lead(random_dimmed_rig(u32(seed))), expect_own_dimmers),
  )
  expect plans.count(plan => plan.any(move => move.replugs[0].from == "lead")) >= 10
}

// The patches that a move calls for, going by the rig before and after it.
fn patches_for(move: Suggestion, before: Model, after: Model) -> List<Repatch> {
  var patches = List<Repatch>()
  for replug in move.replugs {
    for dimmer in after.dimmers(replug.part).reversed() {
      if before.dimmers(replug.part).has(dimmer) { continue }
      for fixture in after.rig.fixtures.filter(each => after.chain(each.name).has(dimmer)) {
        patches.push_unique(Repatch { dimmer, channel: fixture.channel })
      }
    }
  }

  patches
}

fn expect_right_patches(choice: Choice) {
  for move in choice.chosen {
    expect move.patches == patches_for(move, choice.before, choice.after)
  }
}

// A dimmed rig in which one dimmer's fixtures may have no channel.
fn random_rig_with_one_at_full(seed: u32) -> (Rig, Venue) {
  (dimmed, venue) = random_dimmed_rig(seed)
  var rig = dimmed
  channel = "pd/{seed % 5}"
  for edit fixture in rig.fixtures {
    if fixture.channel == channel { fixture.channel = none }
  }

  take_out_channel(edit rig.show, channel)
  (rig, venue)
}

test "a move patches just the dimmers that newly feed its fixtures, supply first" (seed: u32) {
  _ = try_every_choice(random_rig_with_one_at_full(seed), expect_right_patches)
}

test "the made-up rigs call for no patch, one to full, and several for a plug or a swap" {
  set_time_limit(120s)
  made = List
    .filled_by(
      2000,
      seed => try_every_choice(random_rig_with_one_at_full(u32(seed)), expect_right_patches),
    )
    .flat_map(plan => plan)
  expect made.count(move => move.patches.is_empty()) >= 10
  expect made.count(move => move.patches.any(patch => patch.channel is none)) >= 10
  expect made.count(move => move.replugs.size == 1 and move.patches.size > 1) >= 10
  expect made.count(move => move.replugs.size == 2 and move.patches.size > 1) >= 10
}
