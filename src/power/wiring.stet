// Plugs a rig into a venue: joins the parts by their names into a tree, and hangs the fixtures on
// it.
import ./channels {
  dimmers_have_one_channel, has_clear_cues, has_no_blank_channel, protects_real_channels,
}
import ./entries { Entry, entries_in, have_distinct_names }
import ./fixtures { Feed }
import ./inventory { Hardware, Item }
import ./loads { Draw }
import ./mistake { Mistake }
import ./paperwork { Fixture, Rig, Venue }
import ./ranges { CueRange, Span }
import ./ratings { Tables }
import ./supply_order { are_named_apart, supply_first_order }
import ./tree { Part, PartId, Tree }
import ./units { Volts }

// `draws` has one for each fixture. They cover the whole show, however few cues are `checked`,
// since a move has to be safe in all of it.
pub type Wiring {
  pub readonly tree: Tree,
  pub readonly hardware: List<Hardware> = [],
  pub readonly phase_volts: List<Volts> = [],
  pub readonly entries: ProofOnly<List<Entry>> = proof_only([]),
  pub readonly draws: List<Draw> = [],
  pub readonly cue_count: Size,
  pub readonly checked: Span,
}
  claim @tree.parts.size == @hardware.size
    and @tree.parts.size == @phase_volts.size
    and @tree.parts.size == @entries.size

pub fn Wiring.name(self, part: PartId) -> Text { @tree.parts[part].name }

pub fn Wiring.feed(self, part: PartId) -> Feed {
  Feed { phases: @tree.parts[part].phases, phase_volts: @phase_volts[part] }
}

// Whether this is the crew's rig: each part in the paperwork is here once and as it's listed,
// nothing else is, and each fixture draws its own current.
pub spec fn Wiring.is_of(self, rig: Rig, venue: Venue) -> Bool {
  @has_each_once(entries_in(rig, venue))
    and @has_parts_as_listed(rig.tables, venue.ambient_c)
    and @has_real_sources()
    and @has_draws_of(rig)
}

pub spec fn Wiring.has_real_sources(self) -> Bool {
  every id, part in @tree.parts {
    if part.parent is some(source) { @hardware[source].can_feed(@hardware[id]) }
  }
}

pub spec fn Wiring.has_each_once(self, listed: [Entry]) -> Bool {
  opaque

  have_distinct_names(listed)
    and have_distinct_names(@entries)
    and every entry in listed { @entries.has(entry) }
    and every entry in @entries { listed.has(entry) }
}

pub spec fn Wiring.has_parts_as_listed(self, tables: Tables, celsius: Int) -> Bool {
  every id, part in @tree.parts {
    @entries[id].describes(part, @hardware[id], tables, celsius) and @is_fed_as_listed(id)
  }
}

// A part hangs on the one that its `from` names, and has that one's voltage, and its phases unless
// it names its own.
pub spec fn Wiring.is_fed_as_listed(self, id: Int) -> Bool {
  part = @tree.parts.get(id) else return false
  entry = @entries[id]
  parent = part.parent
    else return entry.supplies(Feed { phases: part.phases, phase_volts: @phase_volts[id] })
  entry.source() == @tree.parts[parent].name
    and part.phases == (entry.phases() else @tree.parts[parent].phases)
    and @phase_volts[id] == @phase_volts[parent]
}

pub spec fn Wiring.has_draws_of(self, rig: Rig) -> Bool {
  @cue_count == rig.show.cues.size + 1
    and @draws.size == rig.fixtures.size
    and every number, draw in @draws { @is_draw_of(draw, rig.fixtures[number], rig) }
}

// Whether the draw sits at the fixture's own part, and follows its channel through the cues.
pub spec fn Wiring.is_draw_of(self, draw: Draw, fixture: Fixture, rig: Rig) -> Bool {
  part = @tree.parts.get(draw.at) else return false
  kind = rig.tables.fixture_types.get(fixture.kind) else return false
  @entries[draw.at] == :fixture(fixture)
    and draw.currents.size == rig.show.cues.size + 1
    and every cue, current in draw.currents {
      current == kind.exact_current(
        part.phases.count,
        @phase_volts[draw.at],
        rig.show.level(fixture.channel, cue),
      )
    }
}

pub spec fn Wiring.has_one_channel_per_dimmer(self, fixtures: [Fixture]) -> Bool {
  dimmers_have_one_channel(@tree, @draws, fixtures)
}

// The paperwork may list its parts in any order. In the tree, each is followed by all that it
// feeds.
pub fn connect(rig: Rig, venue: Venue, range: CueRange = CueRange {}) -> Wiring {
  claim if succeeds { result.draws.size == rig.fixtures.size }
  claim if succeeds { result.cue_count == rig.show.cues.size + 1 }
  claim if succeeds { result.has_one_channel_per_dimmer(rig.fixtures) }
  claim if succeeds { result.is_of(rig, venue) and has_clear_cues(rig) }
  claim if succeeds { has_no_blank_channel(rig) }
  claim if succeeds { rig.tables.has_filament_curves() }
  claim if succeeds { protects_real_channels(rig) }
  claim if succeeds {
    range.suits(rig.show) and result.checked.is_of(range, rig.show)
  }

  channels.check_blanks(rig)
  channels.check_cues(rig)
  channels.check_protected(rig)
  rig.tables.check_curves()
  items = inventory.list(rig, venue)
  joined = join(items, rig, venue)
  var wiring = take joined.0
  ids = joined.1
  prove wiring.has_each_once(entries_in(rig, venue))
  wiring.draws = rig.fixtures.map(fixture => wiring.draw_of(rig, fixture, ids))
  channels.check_dimmers(wiring.tree, wiring.draws, rig.fixtures)
  wiring.checked = range.span_in(rig.show)
  wiring
}

// Returns the tree of these items, with no draws yet, and the id for each name.
fn join(items: [Item], rig: Rig, venue: Venue) -> (Wiring, Map<Text, PartId>) {
  proved require every item in items { item.is_faithful(rig.tables, venue.ambient_c) }
  claim if succeeds { result.0.has_parts_as_listed(rig.tables, venue.ambient_c) }
  claim if succeeds {
    result.0.is_indexed_by(result.1) and result.0.cue_count == rig.show.cues.size + 1
  }

  claim if succeeds { are_named_apart(items) and result.0.has_real_sources() }
  claim if succeeds {
    every item in items { result.0.entries.has(item.entry) }
  }

  claim if succeeds {
    every entry in result.0.entries {
      any item in items { item.entry == entry }
    }
  }

  claim if succeeds { have_distinct_names(result.0.entries) }

  whole_show = Span { first: 1, last: rig.show.cues.size }
  var wiring = Wiring { tree: Tree.new(), cue_count: rig.show.cue_count(), checked: whole_show }
  var ids = Map<Text, PartId>()
  order = supply_first_order(items)
  for done, position in order {
    invariant wiring.entries.size == done and wiring.cue_count == rig.show.cues.size + 1
    invariant every id in 0..done {
      wiring.entries[id] == items[order[id]].entry
        and wiring.tree.parts[id].name == items[order[id]].name
    }

    invariant wiring.is_indexed_by(ids) and wiring.has_real_sources()

    // A part is right as soon as it's added, since its source came before it.
    invariant wiring.has_parts_as_listed(rig.tables, venue.ambient_c)

    ids[items[position].name] = wiring.add(items[position], ids)
  }

  if items.first_where(item => not ids.has(item.name)) is some(stranded) {
    fail Mistake { item: stranded.name, problem: :no_supply }
  }

  (wiring, ids)
}

spec fn Wiring.is_indexed_by(self, ids: Map<Text, PartId>) -> Bool {
  every name, id in ids { id < @tree.parts.size and @tree.parts[id].name == name }
}

fn Wiring.add(edit self, item: Item, ids: Map<Text, PartId>) -> PartId {
  var parent: PartId? = none
  feed = match item.source {
    :mains(mains) => mains
    :part(name, phases) => {
      source = ids.get(name) else panic("a source is added before what it feeds")
      parent = source
      Feed { ..@feed(source), phases: phases else @feed(source).phases }
    }
  }

  @hardware.push(item.hardware)
  @phase_volts.push(feed.phase_volts)
  @entries = proof_only(@entries + [item.entry])
  @tree.add(Part {
    name: item.name,
    parent,
    phases: feed.phases,
    ratings: item.ratings,
    is_dimmer: item.is_dimmer,
  })
}

fn Wiring.draw_of(self, rig: Rig, fixture: Fixture, ids: Map<Text, PartId>) -> Draw {
  claim if succeeds {
    if @is_indexed_by(ids)
        and have_distinct_names(@entries)
        and @entries.has(:fixture(fixture))
        and every id, part in @tree.parts { part.name.bytes == @entries[id].name() } {
      @is_draw_of(result, fixture, rig)
    }
  }

  at = ids.get(fixture.name) else panic("every part has been added")
  kind = rig.tables.fixture_type(fixture.name, fixture.kind)
  Draw { at, currents: rig.show.currents(kind, @feed(at), fixture.channel) }
}
