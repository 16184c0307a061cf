// The library's entry point: judges whether a rig fits a venue's power.
import json { Json }
import ./connections { Fault }
import ./loads { PartLoad, add_upstream }
import ./paperwork { Rig, Venue }
import ./phase { Phase }
import ./readings { Reading, is_within_ratings }
import ./suggestions { Suggestion }
import ./units { DropLimit, DropPercent }
import ./voltage_drop
import ./wiring { Wiring, connect }

// A fixture that loses too much voltage, in its worst cue.
pub data Drop { fixture: Text, cue: Text, percent: DropPercent, limit: DropLimit }

// Moves that would help, and how things would stand after all of them. It's safe to make only some.
pub data Advice { moves: List<Suggestion>, then_fits: Bool, overloads_left: List<Reading> }

pub data Verdict {
  rig: Text,
  venue: Text,
  fits: Bool,  // There are no overloads, faults or drops.
  overloads: List<Reading>,
  faults: List<Fault>,
  drops: List<Drop>,
  advice: Advice? = none,
  never_lit: List<Text>,    // Fixtures that no cue brings up, which may be a slip.
  readings: List<Reading>,  // Every part that carries current, overloaded or not.
}

pub Verdict is Json

// Fails with a Mistake if the paperwork doesn't describe a rig that can be judged.
pub fn judge(rig: Rig, venue: Venue) -> Verdict uses nothing {
  wiring = connect(rig, venue)
  var verdict = judge_wiring(wiring, rig, venue.name)
  if not verdict.overloads.is_empty() { verdict.advice = advise(wiring, rig, venue) }

  verdict
}

fn advise(wiring: Wiring, rig: Rig, venue: Venue) -> Advice? {
  moves = suggestions.suggest(wiring, rig.tables.max_drop_percent)
  if moves.is_empty() { return none }
  moved = suggestions.apply(rig, moves)
  after = judge_wiring(connect(moved, venue), moved, venue.name)
  Advice { moves, then_fits: after.fits, overloads_left: after.overloads }
}

fn judge_wiring(wiring: Wiring, rig: Rig, venue: Str) -> Verdict {
  proved require wiring.has_one_channel_per_dimmer(rig.fixtures)

  // A rig that passes never asks any part for more than any of its ratings.
  claim if succeeds and result.fits {
    every part in 0..wiring.tree.parts.size {
      every phase: Phase { is_within_ratings(wiring, part, phase) }
    }
  }

  loads = add_upstream(wiring.tree, wiring.draws, wiring.cue_count)
  overloads = readings.overloads(wiring, rig.show, loads)
  faults = connections.faults(wiring, rig.tables)
  drops = excessive_drops(wiring, rig, loads)
  Verdict {
    rig: rig.name,
    venue,
    fits: overloads.is_empty() and faults.is_empty() and drops.is_empty(),
    overloads,
    faults,
    drops,
    never_lit: never_lit(rig),
    readings: readings.all(wiring, rig.show, loads),
  }
}

fn excessive_drops(wiring: Wiring, rig: Rig, loads: [PartLoad]) -> List<Drop> {
  limit = rig.tables.max_drop_percent
  wiring.draws.filter_map(draw => {
    worst = voltage_drop.worst_at(wiring, draw.at, loads)
    if worst.percent <= limit { return none }
    Drop {
      fixture: wiring.name(draw.at),
      cue: rig.show.cue_name(worst.cue),
      percent: worst.percent,
      limit,
    }
  })
}

fn never_lit(rig: Rig) -> List<Text> {
  rig.fixtures
    .filter(fixture => fixture.channel is some(channel) and not rig.show.lights(channel))
    .map(fixture => fixture.name)
}
