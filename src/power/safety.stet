// What it means for suggested moves and trims to be safe, in terms of the rig before and after.
import ./connections { is_live_for }
import ./cues { Show }
import ./focus { could_be_focused }
import ./loads { load }
import ./paperwork { Fixture, Rig, Venue }
import ./phase { Phase }
import ./ranges { CueRange }
import ./ratings { Tables }
import ./readings { has_no_overloads_in }
import ./suggestions { Suggestion, is_replugged }
import ./tree { Tree }
import ./trim_search { CueToTrim }
import ./trims { Trim, chosen_percent, is_trimmed }
import ./wiring { Wiring }

// Whichever of these moves the crew makes, no overload is new or worse, and nothing that moved
// shares a dimmer.
pub spec fn are_safe(moves: [Suggestion], before: Wiring, rig: Rig, venue: Venue) -> Bool {
  opaque

  every chosen: List<Suggestion> {
    every moved: Rig {
      every after: Wiring {
        if are_among(chosen, moves)
            and is_replugged(moved, rig, chosen)
            and after.is_of(moved, venue) {
          is_no_worse(after, before) and have_their_own_dimmers(chosen, after)
        }
      }
    }
  }
}

// Whether each move names a plug and the socket that it's really in, and sends it to a live one.
pub spec fn go_to_live_sockets(moves: [Suggestion], wiring: Wiring, tables: Tables) -> Bool {
  opaque

  every move in moves {
    every replug in move.replugs {
      any id, part in wiring.tree.parts {
        part.parent is some(from) and any to in 0..wiring.tree.parts.size {
          replug.names(id, from, to, wiring.tree) and is_live_for(id, to, wiring, tables)
        }
      }
    }
  }
}

// Whether dimmed plugs go to dimmers, and others to plain power. Loads are worked out from
// channels, so `are_safe` can't see that a lamp would burn at full once it's off its dimmer.
pub spec fn keep_their_dimming(moves: [Suggestion], tree: Tree) -> Bool {
  opaque

  every move in moves {
    every replug in move.replugs {
      any id, part in tree.parts {
        part.parent is some(from) and any to in 0..tree.parts.size {
          replug.names(id, from, to, tree) and tree.is_dimmed(id) == tree.is_dimmed(to)
        }
      }
    }
  }
}

// Whether no move takes never-lit fixtures to a part that's too weak for their circuit at full.
// `are_safe` goes by the cues, so it counts them at idle.
pub spec fn allow_for_focus(moves: [Suggestion], wiring: Wiring, rig: Rig) -> Bool {
  opaque

  every move in moves {
    every replug in move.replugs {
      any id, part in wiring.tree.parts {
        part.parent is some(from) and any to in 0..wiring.tree.parts.size {
          replug.names(id, from, to, wiring.tree) and could_be_focused(id, to, wiring, rig)
        }
      }
    }
  }
}

pub spec fn are_among(chosen: [Suggestion], moves: [Suggestion]) -> Bool {
  every move in chosen { moves.has(move) }
}

// Whether in every cue, checked or not, each phase of each part is within all of its ratings, or
// carries no more than it did.
pub spec fn is_no_worse(after: Wiring, before: Wiring) -> Bool {
  every id, part in after.tree.parts {
    any earlier, was in before.tree.parts {
      was.name == part.name and every phase: Phase {
        every cue in 0..after.cue_count { is_no_worse_at(after, id, before, earlier, phase, cue) }
      }
    }
  }
}

// A part that moved to other phases is compared with what it carried on those that it had.
pub spec fn is_no_worse_at(
  after: Wiring,
  id: Int,
  before: Wiring,
  earlier: Int,
  phase: Phase,
  cue: Int,
) -> Bool {
  opaque

  part = after.tree.parts.get(id) else return false
  was = before.tree.parts.get(earlier) else return false
  carried = load(after.tree, after.draws, id, phase, cue)
  if carried == 0 or every rating in part.ratings { carried <= rating.milliamps } { return true }
  if part.phases == was.phases {
    return carried <= load(before.tree, before.draws, earlier, phase, cue)
  }

  every had: Phase {
    if was.phases.has(had) {
      carried == load(before.tree, before.draws, earlier, had, cue)
    }
  }
}

pub spec fn have_their_own_dimmers(chosen: [Suggestion], after: Wiring) -> Bool {
  every move in chosen {
    every replug in move.replugs {
      every id, part in after.tree.parts {
        if part.name == replug.part { has_its_own_dimmer(after, id) }
      }
    }
  }
}

// Whether the only fixtures on this part's dimmers are those that it feeds.
pub spec fn has_its_own_dimmer(wiring: Wiring, part: Int) -> Bool {
  every draw in wiring.draws {
    wiring.tree.feeds(part, draw.at) or not wiring.tree.are_on_one_dimmer(part, draw.at)
  }
}

// Whichever of these moves the crew makes, their patches keep each fixture on its own channel.
// Loads are worked out from channels, so `are_safe` takes that for granted.
pub spec fn keep_their_channels(
  moves: [Suggestion],
  before: Wiring,
  rig: Rig,
  venue: Venue,
) -> Bool {
  opaque

  every chosen: List<Suggestion> {
    every moved: Rig {
      every after: Wiring {
        if are_among(chosen, moves)
            and is_replugged(moved, rig, chosen)
            and after.is_of(moved, venue)
            and after.has_one_channel_per_dimmer(moved.fixtures) {
          patch_each_new_dimmer(chosen, after, before)
            and patch_no_wrong_channel(chosen, after, rig.fixtures)
        }
      }
    }
  }
}

// Whether the rig's fixture of this number is fed through a dimmer of this name.
pub spec fn is_dimmed_by(wiring: Wiring, fixture: Int, dimmer: Str) -> Bool {
  draw = wiring.draws.get(fixture) else return false
  any id, part in wiring.tree.parts {
    part.is_dimmer and part.name == dimmer and wiring.tree.feeds(id, draw.at)
  }
}

pub spec fn patch_each_new_dimmer(chosen: [Suggestion], after: Wiring, before: Wiring) -> Bool {
  every fixture in 0..after.draws.size {
    every part in after.tree.parts {
      if is_dimmed_by(after, fixture, part.name) and not is_dimmed_by(before, fixture, part.name) {
        any move in chosen {
          any patch in move.patches { patch.dimmer == part.name }
        }
      }
    }
  }
}

pub spec fn patch_no_wrong_channel(
  chosen: [Suggestion],
  after: Wiring,
  fixtures: [Fixture],
) -> Bool {
  every move in chosen {
    every patch in move.patches {
      every number, fixture in fixtures {
        if is_dimmed_by(after, number, patch.dimmer) { patch.channel == fixture.channel }
      }
    }
  }
}

// Whichever trims the crew writes in, these lines say which checked cues are then overloaded.
pub spec fn are_just_enough(listed: [CueToTrim], rig: Rig, venue: Venue, range: CueRange) -> Bool {
  opaque

  every chosen: List<Trim> {
    every trimmed: Rig {
      every after: Wiring {
        if is_trimmed(trimmed, rig, chosen) and after.is_of(trimmed, venue) {
          say_which_cues_fit(listed, after, rig.show, range, chosen)
        }
      }
    }
  }
}

// A listed cue is a checked one, and has no overload just when it's trimmed at least as far as its
// line says. Any other checked cue has none, unless the dark state is listed.
pub spec fn say_which_cues_fit(
  listed: [CueToTrim],
  after: Wiring,
  show: Show,
  range: CueRange,
  chosen: [Trim],
) -> Bool {
  every cue in 0..after.cue_count {
    fits = has_no_overloads_in(after, cue)
    is_checked = range.covers(cue, show)
    (fits
        or not is_checked
        or any line in listed { show.is_named(cue, line.cue) or show.is_named(0, line.cue) })
      and every line in listed {
        if show.is_named(cue, line.cue) {
          is_checked and fits == (chosen_percent(show, cue, chosen) <= (line.percent else 0))
        }
      }
  }
}
