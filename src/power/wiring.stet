// Plugs a rig into a venue, which gives the tree of its parts and what each fixture draws there.
part joining

import ./channels {
  dimmers_have_one_channel, has_clear_cues, has_no_blank_channel, protects_real_channels,
}
import ./entries { Entry, entries_in, have_distinct_names }
import ./fixtures { Feed }
import ./inventory { Hardware, Item }
import ./loads { Draw }
import ./mistake { Mistake }
import ./paperwork { Fixture, Rig, Venue }
import ./ranges { CueRange, Span }
import ./ratings { Tables }
import ./supply_order { are_named_apart, supply_first_order }
import ./tree { Part, PartId, Tree }
import ./units { Celsius, Volts }

// `draws` has one for each fixture. They cover the whole show, however few cues are `checked`,
// since a move has to be safe in all of it.
pub type Wiring {
  pub readonly tree: Tree,
  pub readonly hardware: List<Hardware>,
  pub readonly phase_volts: List<Volts>,
  pub readonly entries: ProofOnly<List<Entry>>,
  pub readonly draws: List<Draw>,
  pub readonly cue_count: Size,
  pub readonly checked: Span,
}
  claim @tree.parts.size == @hardware.size
    and @tree.parts.size == @phase_volts.size
    and @tree.parts.size == @entries.size

pub fn Wiring.name(self, part: PartId) -> Text { @tree.parts[part].name }

pub fn Wiring.feed(self, part: PartId) -> Feed {
  Feed { phases: @tree.parts[part].phases, phase_volts: @phase_volts[part] }
}

pub spec fn Wiring.layout(self) -> Layout {
  Layout { tree: @tree, hardware: @hardware, phase_volts: @phase_volts, entries: @entries }
}

// Whether this is the crew's rig: each part in the paperwork is here once and as it's listed,
// nothing else is, and each fixture draws its own current.
pub spec fn Wiring.is_of(self, rig: Rig, venue: Venue) -> Bool {
  @layout().has_each_once(entries_in(rig, venue))
    and @layout().has_parts_as_listed(rig.tables, venue.ambient_c)
    and @layout().has_real_sources()
    and @has_draws_of(rig)
}

pub spec fn Wiring.has_draws_of(self, rig: Rig) -> Bool {
  @cue_count == rig.show.cues.size + 1
    and @draws.size == rig.fixtures.size
    and every number, draw in @draws { @layout().is_draw_of(draw, rig.fixtures[number], rig) }
}

pub spec fn Wiring.has_one_channel_per_dimmer(self, fixtures: [Fixture]) -> Bool {
  dimmers_have_one_channel(@tree, @draws, fixtures)
}

// The paperwork may list its parts in any order. In the tree, each is followed by all that it
// feeds.
pub fn connect(rig: Rig, venue: Venue, range: CueRange = CueRange {}) -> Wiring {
  claim if succeeds { result.has_one_channel_per_dimmer(rig.fixtures) }
  claim if succeeds { result.is_of(rig, venue) and has_clear_cues(rig) }
  claim if succeeds { has_no_blank_channel(rig) }
  claim if succeeds { rig.tables.has_filament_curves() }
  claim if succeeds { protects_real_channels(rig) }
  claim if succeeds {
    range.suits(rig.show) and result.checked.is_of(range, rig.show)
  }

  channels.check_blanks(rig)
  channels.check_cues(rig)
  channels.check_protected(rig)
  rig.tables.check_curves()
  (layout, ids) = join(inventory.list(rig, venue), rig.tables, venue.ambient_c)
  prove layout.has_each_once(entries_in(rig, venue))
  draws = rig.fixtures.map(fixture => layout.draw_of(rig, fixture, ids))
  channels.check_dimmers(layout.tree, draws, rig.fixtures)
  checked = range.span_in(rig.show)
  Layout { tree, hardware, phase_volts, entries } = take layout
  Wiring { tree, hardware, phase_volts, entries, draws, cue_count: rig.show.cue_count(), checked }
}
