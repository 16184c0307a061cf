// Plugs a rig into a venue: joins the parts by their names into a tree, and hangs the fixtures on
// it.
import ./entries { Entry, entries_in, have_distinct_names }
import ./fixtures { Feed }
import ./inventory { Hardware, Item }
import ./loads { Draw }
import ./mistake { Mistake, Patched, Problem }
import ./paperwork { Fixture, Rig, Venue }
import ./ranges { CueRange, Span }
import ./ratings { Tables }
import ./tree { Part, PartId, Tree }
import ./units { Volts }
import ./cues

// `draws` has one for each fixture. They cover the whole show, however few cues are `checked`,
// since a move has to be safe in all of it.
pub type Wiring {
  pub readonly tree: Tree,
  pub readonly hardware: List<Hardware> = [],
  pub readonly phase_volts: List<Volts> = [],
  pub readonly entries: ProofOnly<List<Entry>> = proof_only([]),
  pub readonly draws: List<Draw> = [],
  pub readonly cue_count: Size,
  pub readonly checked: Span,
}
  claim @tree.parts.size == @hardware.size
    and @tree.parts.size == @phase_volts.size
    and @tree.parts.size == @entries.size

pub fn Wiring.name(self, part: PartId) -> Text { @tree.parts[part].name }

pub fn Wiring.feed(self, part: PartId) -> Feed {
  Feed { phases: @tree.parts[part].phases, phase_volts: @phase_volts[part] }
}

// Whether this is the crew's rig: each part in the paperwork is here once and as it's listed,
// nothing else is, and each fixture draws its own current.
pub spec fn Wiring.is_of(self, rig: Rig, venue: Venue) -> Bool {
  @has_each_once(entries_in(rig, venue))
    and @has_parts_as_listed(rig.tables, venue.ambient_c)
    and @has_real_sources()
    and @has_draws_of(rig)
}

pub spec fn Wiring.has_real_sources(self) -> Bool {
  every id, part in @tree.parts {
    if part.parent is some(source) { @hardware[source].can_feed(@hardware[id]) }
  }
}

pub spec fn Wiring.has_each_once(self, listed: [Entry]) -> Bool {
  opaque

  have_distinct_names(listed)
    and have_distinct_names(@entries)
    and every entry in listed { @entries.has(entry) }
    and every entry in @entries { listed.has(entry) }
}

pub spec fn Wiring.has_parts_as_listed(self, tables: Tables, celsius: Int) -> Bool {
  every id, part in @tree.parts {
    @entries[id].describes(part, @hardware[id], tables, celsius) and @is_fed_as_listed(id)
  }
}

// A part hangs on the one that its `from` names, and has that one's voltage, and its phases unless
// it names its own.
pub spec fn Wiring.is_fed_as_listed(self, id: Int) -> Bool {
  part = @tree.parts.get(id) else return false
  entry = @entries[id]
  parent = part.parent
    else return entry.supplies(Feed { phases: part.phases, phase_volts: @phase_volts[id] })
  entry.source() == @tree.parts[parent].name
    and part.phases == (entry.phases() else @tree.parts[parent].phases)
    and @phase_volts[id] == @phase_volts[parent]
}

pub spec fn Wiring.has_draws_of(self, rig: Rig) -> Bool {
  @cue_count == rig.show.cues.size + 1
    and @draws.size == rig.fixtures.size
    and every number, draw in @draws { @is_draw_of(draw, rig.fixtures[number], rig) }
}

// Whether the draw sits at the fixture's own part, and follows its channel through the cues.
pub spec fn Wiring.is_draw_of(self, draw: Draw, fixture: Fixture, rig: Rig) -> Bool {
  part = @tree.parts.get(draw.at) else return false
  kind = rig.tables.fixture_types.get(fixture.kind) else return false
  @entries[draw.at] == :fixture(fixture)
    and draw.currents.size == rig.show.cues.size + 1
    and every cue, current in draw.currents {
      current == kind.exact_current(
        part.phases.count,
        @phase_volts[draw.at],
        rig.show.level(fixture.channel, cue),
      )
    }
}

// A dimmer has one output, so this has to hold for its fixtures to be counted at the same levels.
pub spec fn Wiring.has_one_channel_per_dimmer(self, fixtures: [Fixture]) -> Bool {
  @draws.size == fixtures.size and every i, one in @draws {
    every j, other in @draws {
      if @tree.are_on_one_dimmer(one.at, other.at) { fixtures[i].channel == fixtures[j].channel }
    }
  }
}

// The paperwork may list its parts in any order. In the tree, each is followed by all that it
// feeds.
pub fn connect(rig: Rig, venue: Venue, range: CueRange = CueRange {}) -> Wiring {
  claim if succeeds { result.draws.size == rig.fixtures.size }
  claim if succeeds { result.cue_count == rig.show.cues.size + 1 }
  claim if succeeds { result.has_one_channel_per_dimmer(rig.fixtures) }
  claim if succeeds { result.is_of(rig, venue) and has_clear_cues(rig) }
  claim if succeeds { has_no_blank_channel(rig) }
  claim if succeeds { rig.tables.has_filament_curves() }
  claim if succeeds { protects_real_channels(rig) }
  claim if succeeds {
    range.suits(rig.show) and result.checked.is_of(range, rig.show)
  }

  check_channels(rig)
  check_cues(rig)
  check_protected(rig)
  rig.tables.check_curves()
  items = inventory.list(rig, venue)
  joined = join(items, rig, venue)
  var wiring = take joined.0
  ids = joined.1
  prove wiring.has_each_once(entries_in(rig, venue))
  wiring.draws = rig.fixtures.map(fixture => wiring.draw_of(rig, fixture, ids))
  wiring.check_dimmers(rig.fixtures)
  wiring.checked = range.span_in(rig.show)
  wiring
}

// Returns the tree of these items, with no draws yet, and the id for each name.
fn join(items: [Item], rig: Rig, venue: Venue) -> (Wiring, Map<Text, PartId>) {
  proved require every item in items { item.is_faithful(rig.tables, venue.ambient_c) }
  claim if succeeds { result.0.has_parts_as_listed(rig.tables, venue.ambient_c) }
  claim if succeeds {
    result.0.is_indexed_by(result.1) and result.0.cue_count == rig.show.cues.size + 1
  }

  claim if succeeds { are_named_apart(items) and result.0.has_real_sources() }
  claim if succeeds {
    every item in items { result.0.entries.has(item.entry) }
  }

  claim if succeeds {
    every entry in result.0.entries {
      any item in items { item.entry == entry }
    }
  }

  claim if succeeds { have_distinct_names(result.0.entries) }

  whole_show = Span { first: 1, last: rig.show.cues.size }
  var wiring = Wiring { tree: Tree.new(), cue_count: rig.show.cue_count(), checked: whole_show }
  var ids = Map<Text, PartId>()
  order = supply_first_order(items)
  for done, position in order {
    invariant wiring.entries.size == done and wiring.cue_count == rig.show.cues.size + 1
    invariant every id in 0..done {
      wiring.entries[id] == items[order[id]].entry
        and wiring.tree.parts[id].name == items[order[id]].name
    }

    invariant wiring.is_indexed_by(ids) and wiring.has_real_sources()

    // A part is right as soon as it's added, since its source came before it.
    invariant wiring.has_parts_as_listed(rig.tables, venue.ambient_c)

    ids[items[position].name] = wiring.add(items[position], ids)
  }

  if items.first_where(item => not ids.has(item.name)) is some(stranded) {
    fail Mistake { item: stranded.name, problem: :no_supply }
  }

  (wiring, ids)
}

spec fn Wiring.is_indexed_by(self, ids: Map<Text, PartId>) -> Bool {
  every name, id in ids { id < @tree.parts.size and @tree.parts[id].name == name }
}

spec fn are_named_apart(items: [Item]) -> Bool {
  every i in 0..items.size {
    every j in 0..i { items[i].name != items[j].name }
  }
}

spec fn have_real_sources(items: [Item]) -> Bool {
  every item in items {
    every source in items {
      if item.source is :part(name, _) and name == source.name {
        source.hardware.can_feed(item.hardware)
      }
    }
  }
}

fn Wiring.add(edit self, item: Item, ids: Map<Text, PartId>) -> PartId {
  var parent: PartId? = none
  feed = match item.source {
    :mains(mains) => mains
    :part(name, phases) => {
      source = ids.get(name) else panic("a source is added before what it feeds")
      parent = source
      Feed { ..@feed(source), phases: phases else @feed(source).phases }
    }
  }

  @hardware.push(item.hardware)
  @phase_volts.push(feed.phase_volts)
  @entries = proof_only(@entries + [item.entry])
  @tree.add(Part {
    name: item.name,
    parent,
    phases: feed.phases,
    ratings: item.ratings,
    is_dimmer: item.is_dimmer,
  })
}

fn Wiring.draw_of(self, rig: Rig, fixture: Fixture, ids: Map<Text, PartId>) -> Draw {
  claim if succeeds {
    if @is_indexed_by(ids)
        and have_distinct_names(@entries)
        and @entries.has(:fixture(fixture))
        and every id, part in @tree.parts { part.name.bytes == @entries[id].name() } {
      @is_draw_of(result, fixture, rig)
    }
  }

  at = ids.get(fixture.name) else panic("every part has been added")
  kind = rig.tables.fixture_type(fixture.name, fixture.kind)
  Draw { at, currents: rig.show.currents(kind, @feed(at), fixture.channel) }
}

// Paperwork with two channels on a dimmer doesn't say which of them drives it.
fn Wiring.check_dimmers(self, fixtures: [Fixture]) {
  require @draws.size == fixtures.size
  claim succeeds == @has_one_channel_per_dimmer(fixtures)

  var first_on = Map<PartId, Size>()
  for number, draw in @draws {
    invariant every dimmer, first in first_on {
      first < fixtures.size and @tree.feeds(dimmer, @draws[first].at)
    }

    invariant every done in 0..number {
      every id, part in @tree.parts {
        if part.is_dimmer and @tree.feeds(id, @draws[done].at) {
          first_on.get(id) is some(first) and fixtures[first].channel == fixtures[done].channel
        }
      }
    }

    dimmers = @tree.dimmers(draw.at)
    for checked, dimmer in dimmers {
      invariant every id in dimmers[..checked] {
        first_on.get(id) is some(first) and fixtures[first].channel == fixtures[number].channel
      }

      first = fixtures[first_on.get_or_insert(dimmer, number)]
      if first.channel != fixtures[number].channel {
        fail Mistake {
          item: @name(dimmer),
          problem: :mixed_channels(patched(first), patched(fixtures[number])),
        }
      }
    }
  }
}

fn patched(fixture: Fixture) -> Patched {
  Patched { fixture: fixture.name, channel: fixture.channel }
}

// A blank doesn't say whether its fixture is never lit or always at full.
pub spec fn has_no_blank_channel(rig: Rig) -> Bool {
  every fixture in rig.fixtures {
    if fixture.channel is some(channel) { not channel.is_blank() }
  }
}

fn check_channels(rig: Rig) {
  claim succeeds == has_no_blank_channel(rig)

  for fixture in rig.fixtures {
    if fixture.channel is some(channel) and channel.is_blank() {
      fail Mistake { item: fixture.name, problem: :blank_channel }
    }
  }
}

// A misspelled channel would leave its fixture dark, and two cues of one name would make the
// verdict ambiguous.
pub spec fn has_clear_cues(rig: Rig) -> Bool {
  every i, cue in rig.show.cues {
    cue.name != cues.dark_state
      and every j in 0..i { rig.show.cues[j].name != cue.name }
      and every channel, _ in cue.levels {
        any fixture in rig.fixtures { fixture.channel == channel }
      }
  }
}

fn check_cues(rig: Rig) {
  claim succeeds == has_clear_cues(rig)

  channels = channels_of(rig)
  var names = Set.of([rig.show.cue_name(0)])
  for done, cue in rig.show.cues {
    invariant every name: Text {
      names.has(name)
        == (name == cues.dark_state or any i in 0..done { rig.show.cues[i].name == name })
    }

    if names.has(cue.name) { fail Mistake { item: cue.name, problem: :repeated_name } }
    names.add(cue.name)
    for channel, _ in cue.levels {
      if not channels.has(channel) {
        fail Mistake { item: cue.name, problem: :unknown_channel(channel) }
      }
    }
  }
}

// Whether each protected channel is some fixture's, and is listed once. A slip there would let
// trims dim the channel that was meant.
pub spec fn protects_real_channels(rig: Rig) -> Bool {
  every i, channel in rig.show.protected {
    every j in 0..i { rig.show.protected[j] != channel }
      and any fixture in rig.fixtures { fixture.channel == channel }
  }
}

fn check_protected(rig: Rig) {
  claim succeeds == protects_real_channels(rig)

  channels = channels_of(rig)
  var seen = Set<Text>()
  for done, channel in rig.show.protected {
    invariant every name: Text {
      seen.has(name) == any i in 0..done { rig.show.protected[i] == name }
    }

    if not channels.has(channel) { fail Mistake { item: channel, problem: :unknown_protected } }
    if seen.has(channel) { fail Mistake { item: channel, problem: :protected_twice } }
    seen.add(channel)
  }
}

fn channels_of(rig: Rig) -> Set<Text> {
  Set.of(rig.fixtures.filter_map(fixture => fixture.channel))
}

// Returns the positions of the items that a supply reaches, depth first.
fn supply_first_order(items: [Item]) -> List<Size> {
  claim if succeeds { have_real_sources(items) }
  claim if succeeds {
    are_named_apart(items)
      and are_distinct(result)
      and every position in result { position < items.size }
  }

  depth_first(find_sources(items))
}

spec fn are_distinct(positions: [Size]) -> Bool {
  every i in 0..positions.size {
    every j in 0..i { positions[i] != positions[j] }
  }
}

fn depth_first(sources: [Size?]) -> List<Size> {
  claim are_distinct(result) and every position in result { position < sources.size }

  var fed_by = List.filled(sources.size, List<Size>()), waiting = List<Size>()
  for position, source in reverse sources {
    invariant are_distinct(waiting)
      and every each in waiting { position <= each < sources.size and sources[each] is none }
    invariant every parent, fed in fed_by {
      are_distinct(fed)
        and every each in fed { position <= each < sources.size and sources[each] == parent }
    }

    if source is some(parent) { fed_by[parent].push(position) } else { waiting.push(position) }
  }

  var order = List<Size>()
  while waiting.pop() is some(position) {
    invariant are_distinct(order) and are_distinct(waiting)
    invariant every each in waiting { not order.has(each) }
    invariant every each in waiting {
      each < sources.size and if sources[each] is some(parent) { order.has(parent) }
    }

    invariant every each in order {
      each < sources.size and if sources[each] is some(parent) { order.has(parent) }
    }

    order.push(position)
    waiting.extend(fed_by[position])
  }

  order
}

// Returns the position of each item's source, or none for a supply.
fn find_sources(items: [Item]) -> List<Size?> {
  claim if succeeds {
    are_named_apart(items) and have_real_sources(items) and result.size == items.size
  }

  var positions = Map<Text, Size>()
  for position, item in items {
    invariant every done in 0..position { positions.get(items[done].name) == done }

    if positions.has(item.name) { fail mistake_in(item, :repeated_name) }
    positions[item.name] = position
  }

  items.map(item => find_source(item, items, positions))
}

fn find_source(item: Item, items: [Item], positions: Map<Text, Size>) -> Size? {
  claim if succeeds and item.source is :part(name, _) {
    positions.get(name) is some(source)
      and source < items.size
      and items[source].hardware.can_feed(item.hardware)
  }

  :part(name, _) = item.source else return none
  source = positions.get(name) else fail mistake_in(item, :unknown_source(name))
  if not items[source].hardware.can_feed(item.hardware) {
    fail mistake_in(item, :source_has_no_sockets(name))
  }

  source
}

fn mistake_in(item: Item, take problem: Problem) -> Mistake { Mistake { item: item.name, problem } }
