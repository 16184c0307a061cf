// Joins the parts by their names into a tree.
part of wiring

// The parts of a Wiring, before any cue is played on them.
pub type Layout {
  tree: Tree,
  hardware: List<Hardware> = [],
  phase_volts: List<Volts> = [],
  entries: ProofOnly<List<Entry>> = proof_only([]),
}
  claim @tree.parts.size == @hardware.size
    and @tree.parts.size == @phase_volts.size
    and @tree.parts.size == @entries.size

fn Layout.feed(self, part: PartId) -> Feed {
  Feed { phases: @tree.parts[part].phases, phase_volts: @phase_volts[part] }
}

pub spec fn Layout.has_real_sources(self) -> Bool {
  every id, part in @tree.parts {
    if part.parent is some(source) { @hardware[source].can_feed(@hardware[id]) }
  }
}

pub spec fn Layout.has_each_once(self, listed: [Entry]) -> Bool {
  opaque

  have_distinct_names(listed)
    and have_distinct_names(@entries)
    and every entry in listed { @entries.has(entry) }
    and every entry in @entries { listed.has(entry) }
}

pub spec fn Layout.has_parts_as_listed(self, tables: Tables, celsius: Int) -> Bool {
  every id, part in @tree.parts {
    @entries[id].describes(part, @hardware[id], tables, celsius) and @is_fed_as_listed(id)
  }
}

// A part hangs on the one that its `from` names, and has that one's voltage, and its phases unless
// it names its own.
pub spec fn Layout.is_fed_as_listed(self, id: Int) -> Bool {
  part = @tree.parts.get(id) else return false
  entry = @entries[id]
  parent = part.parent
    else return entry.supplies(Feed { phases: part.phases, phase_volts: @phase_volts[id] })
  entry.source() == @tree.parts[parent].name
    and part.phases == (entry.phases() else @tree.parts[parent].phases)
    and @phase_volts[id] == @phase_volts[parent]
}

// Whether the draw sits at the fixture's own part, and follows its channel through the cues.
pub spec fn Layout.is_draw_of(self, draw: Draw, fixture: Fixture, rig: Rig) -> Bool {
  part = @tree.parts.get(draw.at) else return false
  kind = rig.tables.fixture_types.get(fixture.kind) else return false
  @entries[draw.at] == :fixture(fixture)
    and draw.currents.size == rig.show.cues.size + 1
    and every cue, current in draw.currents {
      current == kind.exact_current(
        part.phases.count,
        @phase_volts[draw.at],
        rig.show.level(fixture.channel, cue),
      )
    }
}

// Returns the tree of these items, and the id for each name.
fn join(items: [Item], tables: Tables, celsius: Celsius) -> (Layout, Map<Text, PartId>) {
  proved require every item in items { item.is_faithful(tables, celsius) }
  claim if succeeds { result.0.has_parts_as_listed(tables, celsius) }
  claim if succeeds { result.0.is_indexed_by(result.1) }
  claim if succeeds { are_named_apart(items) and result.0.has_real_sources() }
  claim if succeeds {
    every item in items { result.0.entries.has(item.entry) }
  }

  claim if succeeds {
    every entry in result.0.entries {
      any item in items { item.entry == entry }
    }
  }

  claim if succeeds { have_distinct_names(result.0.entries) }

  var layout = Layout { tree: Tree.new() }, ids = Map<Text, PartId>()
  order = supply_first_order(items)
  for done, position in order {
    invariant layout.entries.size == done
    invariant every id in 0..done {
      layout.entries[id] == items[order[id]].entry
        and layout.tree.parts[id].name == items[order[id]].name
    }

    invariant layout.is_indexed_by(ids) and layout.has_real_sources()

    // A part is right as soon as it's added, since its source came before it.
    invariant layout.has_parts_as_listed(tables, celsius)

    ids[items[position].name] = layout.add(items[position], ids)
  }

  if items.first_where(item => not ids.has(item.name)) is some(stranded) {
    fail Mistake { item: stranded.name, problem: :no_supply }
  }

  (layout, ids)
}

spec fn Layout.is_indexed_by(self, ids: Map<Text, PartId>) -> Bool {
  every name, id in ids { id < @tree.parts.size and @tree.parts[id].name == name }
}

fn Layout.add(edit self, item: Item, ids: Map<Text, PartId>) -> PartId {
  var parent: PartId? = none
  feed = match item.source {
    :mains(mains) => mains
    :part(name, phases) => {
      source = ids.get(name) else panic("a source is added before what it feeds")
      parent = source
      Feed { ..@feed(source), phases: phases else @feed(source).phases }
    }
  }

  @hardware.push(item.hardware)
  @phase_volts.push(feed.phase_volts)
  @entries = proof_only(@entries + [item.entry])
  @tree.add(Part {
    name: item.name,
    parent,
    phases: feed.phases,
    ratings: item.ratings,
    is_dimmer: item.is_dimmer,
  })
}

fn Layout.draw_of(self, rig: Rig, fixture: Fixture, ids: Map<Text, PartId>) -> Draw {
  claim if succeeds {
    if @is_indexed_by(ids)
        and have_distinct_names(@entries)
        and @entries.has(:fixture(fixture))
        and every id, part in @tree.parts { part.name.bytes == @entries[id].name() } {
      @is_draw_of(result, fixture, rig)
    }
  }

  at = ids.get(fixture.name) else panic("every part has been added")
  kind = rig.tables.fixture_type(fixture.name, fixture.kind)
  Draw { at, currents: rig.show.currents(kind, @feed(at), fixture.channel) }
}
