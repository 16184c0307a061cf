// What a trim does to a cue's levels, and how it's written into a show.
import ./cues { Show }
import ./mistake { Mistake }
import ./paperwork { Rig }
import ./units { Percent, TrimPercent }

pub data Trim { cue: Text, percent: TrimPercent }

// A channel's level in a cue that's trimmed to this percent. At 100, the cue is as it was written.
pub spec fn trimmed_level(show: Show, channel: Str, cue: Int, percent: Int) -> Int {
  level = show.channel_level(channel, cue)
  if show.protected.has(channel) { level } else { exact_scale(level, percent) }
}

spec fn exact_scale(level: Int, percent: Int) -> Int {
  opaque

  claim if level == 0 or (level > 0 and percent == 100) { result == level }
  claim if level > 0 and 0 <= percent <= 100 { 1 <= result <= level }

  if level == 0 { 0 } else { max(level * percent / 100, 1) }
}

pub proof fn a_higher_percent_dims_no_more(
  show: Show,
  channel: Str,
  cue: Int,
  low: Percent,
  high: Percent,
) {
  require low <= high
  claim 0
    <= trimmed_level(show, channel, cue, low)
    <= trimmed_level(show, channel, cue, high)
    <= 100
}

pub spec fn chosen_percent(show: Show, cue: Int, chosen: [Trim]) -> Int {
  claim 1 <= result <= 100

  look = show.cues.get(cue - 1) else return 100
  if chosen.find_where(trim => trim.cue == look.name) is some(at) {
    chosen[at].percent
  } else {
    100
  }
}

// Whether `after` is the rig with each cue at its chosen percent, and nothing else changed.
pub spec fn is_trimmed(after: Rig, rig: Rig, chosen: [Trim]) -> Bool {
  identical(after, Rig { ..rig, show: after.show })
    and after.show.has_outline_of(rig.show)
    and every channel: Text {
      every cue in 0..rig.show.cues.size + 1 {
        after.show.channel_level(channel, cue)
          == trimmed_level(rig.show, channel, cue, chosen_percent(rig.show, cue, chosen))
      }
    }
}

pub spec fn have_their_own_cues(chosen: [Trim], show: Show) -> Bool {
  every i, trim in chosen {
    every j in 0..i { chosen[j].cue != trim.cue }
      and any look in show.cues { look.name == trim.cue }
  }
}

// Returns the rig with each trim written into its own cue only. Fails with a Mistake if a trim
// isn't for a cue of the show, or two are for the same one.
pub fn apply(rig: Rig, chosen: [Trim]) -> Rig uses nothing {
  claim succeeds == have_their_own_cues(chosen, rig.show)
  claim if succeeds { is_trimmed(result, rig, chosen) }

  check(rig.show, chosen)
  percents =
    List.filled_by(rig.show.cue_count(), cue => percent_for(rig.show.cue_name(cue), chosen))

  channels = rig.show.channels()
  var show = rig.show
  for done, channel in channels {
    invariant show.has_outline_of(rig.show)
    invariant every other: Text {
      every cue, percent in percents {
        show.channel_level(other, cue)
          == if channels[..done].has(other) {
            trimmed_level(rig.show, other, cue, percent)
          } else {
            rig.show.channel_level(other, cue)
          }
      }
    }

    show.set_levels(channel, levels(rig.show, channel, percents))
  }

  Rig { ..rig, show }
}

// No trim raises a level, puts out a lit channel, or changes a protected one or another cue.
pub proof fn no_trim_does_harm(rig: Rig, chosen: List<Trim>, channel: Text, cue: Size) {
  require cue <= rig.show.cues.size
  claim if apply(rig, chosen) returns after {
    (was, now) = (rig.show.channel_level(channel, cue), after.show.channel_level(channel, cue))
    is_spared = rig.show.protected.has(channel)
      or every trim in chosen { not rig.show.is_named(cue, trim.cue) }
    now <= was and (now == 0) == (was == 0) and if is_spared { now == was }
  }
}

fn check(show: Show, chosen: [Trim]) {
  claim succeeds == have_their_own_cues(chosen, show)

  for done, trim in chosen {
    if show.cues.all(cue => cue.name != trim.cue) {
      fail Mistake { item: trim.cue, problem: :no_cue_to_trim }
    }

    if chosen[..done].any(earlier => earlier.cue == trim.cue) {
      fail Mistake { item: trim.cue, problem: :trimmed_twice }
    }
  }
}

fn percent_for(cue: Str, chosen: [Trim]) -> Percent {
  chosen.first_where(trim => trim.cue == cue)?.percent else 100
}

// Returns a channel's level in each cue, with each cue trimmed to its own percent.
pub fn levels(show: Show, channel: Str, percents: [Percent]) -> List<Percent> {
  require percents.size == show.cue_count()
  claim result.size == percents.size
  claim every cue, level in result { level == trimmed_level(show, channel, cue, percents[cue]) }

  written = show.levels(channel)
  if show.protected.has(channel) { return written }
  List.filled_by(written.size, cue => scale(written[cue], percents[cue]))
}

fn scale(level: Percent, percent: Percent) -> Percent {
  claim result == exact_scale(level, percent)

  if level == 0 { 0 } else { max(level * percent / 100, 1) }
}
