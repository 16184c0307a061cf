// Refuses paperwork that leaves it unclear which level a fixture has in some cue.
import ./cues
import ./loads { Draw }
import ./mistake { Mistake, Patched }
import ./paperwork { Fixture, Rig }
import ./tree { PartId, Tree }

// A blank doesn't say whether its fixture is never lit or always at full.
pub spec fn has_no_blank_channel(rig: Rig) -> Bool {
  every fixture in rig.fixtures {
    if fixture.channel is some(channel) { not channel.is_blank() }
  }
}

pub fn check_blanks(rig: Rig) {
  claim succeeds == has_no_blank_channel(rig)

  for fixture in rig.fixtures {
    if fixture.channel is some(channel) and channel.is_blank() {
      fail Mistake { item: fixture.name, problem: :blank_channel }
    }
  }
}

// A misspelled channel would leave its fixture dark, and two cues of one name would make the
// verdict ambiguous.
pub spec fn has_clear_cues(rig: Rig) -> Bool {
  every i, cue in rig.show.cues {
    cue.name != cues.dark_state
      and every j in 0..i { rig.show.cues[j].name != cue.name }
      and every channel, _ in cue.levels {
        any fixture in rig.fixtures { fixture.channel == channel }
      }
  }
}

pub fn check_cues(rig: Rig) {
  claim succeeds == has_clear_cues(rig)

  channels = channels_of(rig)
  var names = Set.of([rig.show.cue_name(0)])
  for done, cue in rig.show.cues {
    invariant every name: Text {
      names.has(name)
        == (name == cues.dark_state or any i in 0..done { rig.show.cues[i].name == name })
    }

    if names.has(cue.name) { fail Mistake { item: cue.name, problem: :repeated_name } }
    names.add(cue.name)
    for channel, _ in cue.levels {
      if not channels.has(channel) {
        fail Mistake { item: cue.name, problem: :unknown_channel(channel) }
      }
    }
  }
}

// Whether each protected channel is some fixture's, and is listed once. A slip there would let
// trims dim the channel that was meant.
pub spec fn protects_real_channels(rig: Rig) -> Bool {
  every i, channel in rig.show.protected {
    every j in 0..i { rig.show.protected[j] != channel }
      and any fixture in rig.fixtures { fixture.channel == channel }
  }
}

pub fn check_protected(rig: Rig) {
  claim succeeds == protects_real_channels(rig)

  channels = channels_of(rig)
  var seen = Set<Text>()
  for done, channel in rig.show.protected {
    invariant every name: Text {
      seen.has(name) == any i in 0..done { rig.show.protected[i] == name }
    }

    if not channels.has(channel) { fail Mistake { item: channel, problem: :unknown_protected } }
    if seen.has(channel) { fail Mistake { item: channel, problem: :protected_twice } }
    seen.add(channel)
  }
}

fn channels_of(rig: Rig) -> Set<Text> {
  Set.of(rig.fixtures.filter_map(fixture => fixture.channel))
}

// A dimmer has one output, so this has to hold for its fixtures to be counted at the same levels.
pub spec fn dimmers_have_one_channel(tree: Tree, draws: [Draw], fixtures: [Fixture]) -> Bool {
  draws.size == fixtures.size and every i, one in draws {
    every j, other in draws {
      if tree.are_on_one_dimmer(one.at, other.at) { fixtures[i].channel == fixtures[j].channel }
    }
  }
}

// Paperwork with two channels on a dimmer doesn't say which of them drives it.
pub fn check_dimmers(tree: Tree, draws: [Draw], fixtures: [Fixture]) {
  require draws.size == fixtures.size
  claim succeeds == dimmers_have_one_channel(tree, draws, fixtures)

  var first_on = Map<PartId, Size>()
  for number, draw in draws {
    invariant every dimmer, first in first_on {
      first < fixtures.size and tree.feeds(dimmer, draws[first].at)
    }

    invariant every done in 0..number {
      every id, part in tree.parts {
        if part.is_dimmer and tree.feeds(id, draws[done].at) {
          first_on.get(id) is some(first) and fixtures[first].channel == fixtures[done].channel
        }
      }
    }

    dimmers = tree.dimmers(draw.at)
    for checked, dimmer in dimmers {
      invariant every id in dimmers[..checked] {
        first_on.get(id) is some(first) and fixtures[first].channel == fixtures[number].channel
      }

      first = fixtures[first_on.get_or_insert(dimmer, number)]
      if first.channel != fixtures[number].channel {
        fail Mistake {
          item: tree.parts[dimmer].name,
          problem: :mixed_channels(patched(first), patched(fixtures[number])),
        }
      }
    }
  }
}

fn patched(fixture: Fixture) -> Patched {
  Patched { fixture: fixture.name, channel: fixture.channel }
}
