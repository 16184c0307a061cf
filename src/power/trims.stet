// What a trim does to a cue's levels, and how it's written into a show.
import ./cues { Show }
import ./mistake { Mistake }
import ./paperwork { Rig }
import ./units { Percent, TrimPercent }

pub data Trim { cue: Text, percent: TrimPercent }

// Returns the rig with each trim written into its own cue only. Fails with a Mistake if a trim
// isn't for a cue of the show, or two are for the same one.
pub fn apply(rig: Rig, chosen: [Trim]) -> Rig uses nothing {
  check(rig.show, chosen)
  percents =
    List.filled_by(rig.show.cue_count(), cue => percent_for(rig.show.cue_name(cue), chosen))

  var show = rig.show
  for channel in rig.show.channels() {
    show.set_levels(channel, levels(rig.show, channel, percents))
  }

  Rig { ..rig, show }
}

fn check(show: Show, chosen: [Trim]) {
  for done, trim in chosen {
    if show.cues.all(cue => cue.name != trim.cue) {
      fail Mistake { item: trim.cue, problem: :no_cue_to_trim }
    }

    if chosen[..done].any(earlier => earlier.cue == trim.cue) {
      fail Mistake { item: trim.cue, problem: :trimmed_twice }
    }
  }
}

fn percent_for(cue: Str, chosen: [Trim]) -> Percent {
  chosen.first_where(trim => trim.cue == cue)?.percent else 100
}

// Returns a channel's level in each cue, with each cue trimmed to its own percent.
pub fn levels(show: Show, channel: Str, percents: [Percent]) -> List<Percent> {
  require percents.size == show.cue_count()

  written = show.levels(channel)
  if show.protected.has(channel) { return written }
  List.filled_by(written.size, cue => scale(written[cue], percents[cue]))
}

fn scale(level: Percent, percent: Percent) -> Percent {
  if level == 0 { 0 } else { max(level * percent / 100, 1) }
}
