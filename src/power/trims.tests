import random
import ./cues { Cue }
import ./model { Model }
import ./random_rig { protect_some }
import ./sample_rig { cue, lamp, sample_rig }
import ./varied_rig { random_varied_rig }

fn rig_with_cues(tracking: Bool, cues: List<Cue>) -> Rig {
  Rig { ..sample_rig([lamp("key", "pd/a1"), lamp("fill", "pd/a2")]), show: Show { tracking, cues } }
}

// What each cue sets once the first is trimmed to 50%.
fn halve_first(rig: Rig) -> List<Text> {
  apply(rig, [Trim { cue: "1", percent: 50 }]).show.cues
    .map(look => look.levels.map((channel, level) => "{channel} {level}").join(", "))
}

test "a level rounds down, but a lit channel stays lit" {
  (level, percent, trimmed) = each((75, 70, 52), (1, 49, 1), (100, 1, 1), (99, 1, 1), (0, 99, 0))
  expect scale(level, percent) == trimmed
}

test "in a tracking show, the next cue sets back the levels that it tracked" {
  cues: List<Cue> = [cue("1", ["key", "fill"]), cue("2", []), cue("3", [])]
  expect halve_first(rig_with_cues(true, cues)) == ["key 50, fill 50", "key 100, fill 100", ""]
  expect halve_first(rig_with_cues(false, cues)) == ["key 50, fill 50", "", ""]
}

test "a protected channel is left alone" {
  var rig = rig_with_cues(true, [cue("1", ["key", "fill"]), cue("2", [])])
  rig.show.protected = ["key"]
  expect halve_first(rig) == ["key 100, fill 50", "fill 100"]
}

test "each trim has to be for a cue of its own" {
  rig = rig_with_cues(true, [cue("1", ["key"])])
  name: Text = each("2", "(dark)")
  expect apply(rig, [Trim { cue: name, percent: 50 }]) fails Mistake {
    problem: :no_cue_to_trim,
    ..,
  }

  expect apply(rig, [
    Trim { cue: "1", percent: 50 },
    Trim { cue: "1", percent: 60 },
  ]) fails Mistake { item: "1", problem: :trimmed_twice }
}

test "any trims give the model's levels in their own cues, and change nothing else" (seed: u32) {
  (plain, venue) = random_varied_rig(seed)
  var rng = random.new(seed), rig = plain, chosen = List<Trim>()
  protect_some(edit rng, edit rig)
  for look in rig.show.cues {
    if rng.below(2) == 0 {
      chosen.push(Trim { cue: look.name, percent: 1 + rng.below(99) })
    }
  }

  rng.shuffle(edit chosen)
  trimmed = apply(rig, chosen)
  expect trimmed == Rig { ..rig, show: Show { ..rig.show, cues: trimmed.show.cues } }
  expect trimmed.show.cues.map(look => look.name) == rig.show.cues.map(look => look.name)

  (written, meant) = (Model { rig: trimmed, venue }, Model { rig, venue, trims: chosen })
  for fixture in rig.fixtures {
    for look in 0..=rig.show.cues.size {
      expect written.level(fixture, look) == meant.level(fixture, look)
    }
  }
}
