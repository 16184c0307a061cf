// Plugs a rig into a venue: joins the parts by their names into a tree, and hangs the fixtures on
// it.
import ./fixtures { Feed }
import ./inventory { Hardware, Item }
import ./loads { Draw }
import ./mistake { Mistake, Patched, Problem }
import ./paperwork { Fixture, Rig, Venue }
import ./tree { Part, PartId, Tree }
import ./units { Volts }

// `hardware` and `phase_volts` have an entry for each part. `draws` has one for each fixture.
pub type Wiring {
  pub readonly tree: Tree,
  pub readonly hardware: List<Hardware> = [],
  phase_volts: List<Volts> = [],
  pub readonly draws: List<Draw> = [],
  pub readonly cue_count: Size,
}

pub fn Wiring.name(self, part: PartId) -> Text { @tree.parts[part].name }

pub fn Wiring.feed(self, part: PartId) -> Feed {
  Feed { phases: @tree.parts[part].phases, phase_volts: @phase_volts[part] }
}

// A dimmer has one output, so this has to hold for its fixtures to be counted at the same levels.
pub spec fn Wiring.has_one_channel_per_dimmer(self, fixtures: [Fixture]) -> Bool {
  @draws.size == fixtures.size and every i, one in @draws {
    every j, other in @draws {
      if @tree.are_on_one_dimmer(one.at, other.at) { fixtures[i].channel == fixtures[j].channel }
    }
  }
}

// The paperwork may list its parts in any order. In the tree, each is followed by all that it
// feeds.
pub fn connect(rig: Rig, venue: Venue) -> Wiring {
  claim if succeeds { result.draws.size == rig.fixtures.size }
  claim if succeeds { result.cue_count == rig.show.cues.size + 1 }
  claim if succeeds { result.has_one_channel_per_dimmer(rig.fixtures) }

  check_cues(rig)
  items = inventory.list(rig, venue)
  var wiring = Wiring { tree: Tree.new(), cue_count: rig.show.cue_count() }
  var ids = Map<Text, PartId>()
  for position in supply_first_order(items) {
    ids[items[position].name] = wiring.add(items[position], ids)
  }

  if items.first_where(item => not ids.has(item.name)) is some(stranded) {
    fail Mistake { item: stranded.name, problem: :no_supply }
  }

  wiring.draws = rig.fixtures.map(fixture => wiring.draw_of(rig, fixture, ids))
  wiring.check_dimmers(rig.fixtures)
  wiring
}

fn Wiring.add(edit self, item: Item, ids: Map<Text, PartId>) -> PartId {
  var parent: PartId? = none
  feed = match item.source {
    :mains(mains) => mains
    :part(name, phases) => {
      source = ids.get(name) else panic("a source is added before what it feeds")
      parent = source
      Feed { ..@feed(source), phases: phases else @feed(source).phases }
    }
  }

  @hardware.push(item.hardware)
  @phase_volts.push(feed.phase_volts)
  @tree.add(Part {
    name: item.name,
    parent,
    phases: feed.phases,
    ratings: item.ratings,
    is_dimmer: item.is_dimmer,
  })
}

fn Wiring.draw_of(self, rig: Rig, fixture: Fixture, ids: Map<Text, PartId>) -> Draw {
  at = ids.get(fixture.name) else panic("every part has been added")
  kind = rig.tables.fixture_type(fixture.name, fixture.kind)
  Draw { at, currents: rig.show.currents(kind, @feed(at), fixture.channel) }
}

// Paperwork with two channels on a dimmer doesn't say which of them drives it.
fn Wiring.check_dimmers(self, fixtures: [Fixture]) {
  require @draws.size == fixtures.size
  claim succeeds == @has_one_channel_per_dimmer(fixtures)

  var first_on = Map<PartId, Size>()
  for number, draw in @draws {
    invariant every dimmer, first in first_on {
      first < fixtures.size and @tree.feeds(dimmer, @draws[first].at)
    }

    invariant every done in 0..number {
      every id, part in @tree.parts {
        if part.is_dimmer and @tree.feeds(id, @draws[done].at) {
          first_on.get(id) is some(first) and fixtures[first].channel == fixtures[done].channel
        }
      }
    }

    dimmers = @tree.dimmers(draw.at)
    for checked, dimmer in dimmers {
      invariant every id in dimmers[..checked] {
        first_on.get(id) is some(first) and fixtures[first].channel == fixtures[number].channel
      }

      first = fixtures[first_on.get_or_insert(dimmer, number)]
      if first.channel != fixtures[number].channel {
        fail Mistake {
          item: @name(dimmer),
          problem: :mixed_channels(patched(first), patched(fixtures[number])),
        }
      }
    }
  }
}

fn patched(fixture: Fixture) -> Patched {
  Patched { fixture: fixture.name, channel: fixture.channel }
}

// A misspelled channel would leave its fixture dark, and two cues of one name would make the
// verdict ambiguous.
fn check_cues(rig: Rig) {
  channels = Set.of(rig.fixtures.filter_map(fixture => fixture.channel))
  var names = Set.of([rig.show.cue_name(0)])
  for cue in rig.show.cues {
    if names.has(cue.name) { fail Mistake { item: cue.name, problem: :repeated_name } }
    names.add(cue.name)
    for channel, _ in cue.levels {
      if not channels.has(channel) {
        fail Mistake { item: cue.name, problem: :unknown_channel(channel) }
      }
    }
  }
}

// Returns the positions of the items that a supply reaches, depth first.
fn supply_first_order(items: [Item]) -> List<Size> {
  var fed_by = List.filled(items.size, List<Size>()), waiting = List<Size>()
  for position, source in reverse find_sources(items) {
    if source is some(parent) { fed_by[parent].push(position) } else { waiting.push(position) }
  }

  var order = List<Size>()
  while waiting.pop() is some(position) {
    order.push(position)
    waiting.extend(fed_by[position])
  }

  order
}

// Returns the position of each item's source, or none for a supply.
fn find_sources(items: [Item]) -> List<Size?> {
  var positions = Map<Text, Size>()
  for position, item in items {
    if positions.has(item.name) { fail mistake_in(item, :repeated_name) }
    positions[item.name] = position
  }

  items.map(item => find_source(item, items, positions))
}

fn find_source(item: Item, items: [Item], positions: Map<Text, Size>) -> Size? {
  :part(name, _) = item.source else return none
  source = positions.get(name) else fail mistake_in(item, :unknown_source(name))
  if item.hardware.plug is not none and items[source].hardware.sockets is none {
    fail mistake_in(item, :source_has_no_sockets(name))
  }

  source
}

fn mistake_in(item: Item, take problem: Problem) -> Mistake { Mistake { item: item.name, problem } }
