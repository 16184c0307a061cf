import random
import ./model { Model }
import ./random_rig { protect_some, random_dimmed_rig, random_range }
import ./ranges { CueRange }
import ./sample_rig { cue, lamp, led, sample_rig, sample_venue }
import ./suggestions
import ./units { RatedAmps }
import ./varied_rig { random_miswired_rig }
import ./verdict { Verdict, judge, judge_with_trims }

fn listed_for(rig: Rig, breaker: RatedAmps) -> List<CueToTrim> {
  cues_to_trim(wiring.connect(rig, sample_venue(breaker)), rig)
}

// The lamp draws 0.1 A for each percent, and the breaker may carry 80% of its rating.
test "a trim may be from 1% to 99%, and may leave a load that equals its limit" {
  rig = sample_rig([lamp("key", "pd/a1")])
  expect listed_for(rig, 12.5).is_empty()
  expect listed_for(rig, 12.499)
    == [CueToTrim { cue: "full", percent: 99, part: "main", phase: :a }]
  expect listed_for(rig, 0.125)[0].percent == 1
  expect listed_for(rig, 0.124)[0].percent is none
}

test "the phase that's named is the one that sets the trim, and not the first at full" {
  rig = sample_rig([led("wash", "pd/a1"), lamp("key", "pd/b1")])
  expect listed_for(rig, 5) == [CueToTrim { cue: "full", percent: 40, part: "main", phase: :b }]
}

test "an overloaded dark state is listed alone, with or without cues" {
  var rig = sample_rig([lamp("key", "pd/a1"), led("wash", "pd/b1")])
  if each(false, true) { rig.show.cues = [] }
  expect listed_for(rig, 0.1)
    == [CueToTrim { cue: "(dark)", percent: none, part: "main", phase: :b }]
}

// The first of these parts and phases that's overloaded with a cue at this percent.
fn overloaded_at(
  plain: Model,
  suspects: [(Text, Phase)],
  look: Int,
  percent: Int,
) -> (Text, Phase)? {
  var trimmed = plain
  if look > 0 and percent < 100 {
    trimmed.trims = [Trim { cue: plain.rig.show.cues[look - 1].name, percent }]
  }

  suspects.first_where(
    ((part, phase)) => trimmed.loads(part, phase.letter)[look] > trimmed.limit(part)
  )
}

// Tries each percent from the top down, so it doesn't take it that lower levels draw less.
fn modeled_cue(plain: Model, suspects: [(Text, Phase)], look: Int) -> CueToTrim? {
  name: Text = if look == 0 { "(dark)" } else { plain.rig.show.cues[look - 1].name }
  var above = try overloaded_at(plain, suspects, look, 100)
  for percent in reverse 1..100 {
    above = overloaded_at(plain, suspects, look, percent)
      else return CueToTrim { cue: name, percent, part: above.0, phase: above.1 }
  }

  CueToTrim { cue: name, percent: none, part: above.0, phase: above.1 }
}

// Checks a made-up rig's trims against the model, and returns its verdict.
fn try_trimming(seed: u32, picks_a_range: Bool = false) -> Verdict {
  (made_up, venue) = if seed % 3 == 0 { random_dimmed_rig(seed) } else { random_miswired_rig(seed) }
  var rng = random.new(seed), rig = made_up
  protect_some(edit rng, edit rig)
  range = if picks_a_range { random_range(seed, rig) } else { CueRange {} }
  found = judge_with_trims(rig, venue, range)
  expect Verdict { ..found, trimming: none } == judge(rig, venue, range)

  moved = if found.advice is some(advice) { suggestions.apply(rig, advice.moves) } else { rig }
  suspects = judge(moved, venue).readings
    .filter(reading => reading.amps > reading.limit)
    .map(reading => (reading.part, reading.phase))
  plain = Model { rig: moved, venue, range }
  var expected = List<CueToTrim>()
  for look in 0..=rig.show.cues.size {
    if not plain.is_checked(look) { continue }
    expected.push(modeled_cue(plain, suspects, look) else continue)
    if look == 0 { break }
  }

  expect (found.trimming is none) == expected.is_empty()
  trimming = found.trimming else return found
  expect trimming.cues == expected

  after = judge(trims.apply(moved, trimming.trims()), venue, range)
  expect trimming.then_fits == after.fits
  expect trimming.overloads_left == after.overloads and trimming.drops_left == after.drops
  expect after.overloads.all(left => trimming.trims().all(trim => trim.cue != left.cue))
  found
}

test "trims agree with the model, and leave what a second check finds" (seed: u32) {
  set_time_limit(120s)
  _ = try_trimming(seed)
}

test "a range's trims agree with the model too" (seed: u32) {
  set_time_limit(120s)
  _ = try_trimming(seed, picks_a_range: true)
}

test "a range fits once its own cues are trimmed, at the levels that track into them" {
  var rig = sample_rig([lamp("key", "pd/a1")])
  rig.show.tracking = true
  rig.show.cues = [cue("1", ["key"]), cue("2", []), cue("3", [])]
  found = judge_with_trims(rig, sample_venue(5), CueRange { from: "2", to: "2" })
  trimming = found.trimming else panic("no trims")
  expect trimming.trims() == [Trim { cue: "2", percent: 40 }] and trimming.then_fits
}

test "the made-up rigs need trims of every kind" {
  set_time_limit(120s)
  verdicts = List.filled_by(150, seed => try_trimming(u32(seed)))
  expect verdicts.count(found => found.advice is not none and found.trimming is not none) >= 10

  trimmings = verdicts.filter_map(found => found.trimming)
  expect trimmings.count(trimming => trimming.then_fits) >= 5
  expect trimmings.count(trimming => not trimming.drops_left.is_empty()) >= 10

  listed = trimmings.flat_map(trimming => trimming.cues)
  expect listed.count(line => line.percent is not none) >= 50
  expect listed.count(line => line.percent is none and line.cue != "(dark)") >= 10
  expect listed.count(line => line.cue == "(dark)") >= 10
  expect listed.count(line => line.part != "main") >= 10
}
