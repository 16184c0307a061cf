// Lists every part in the paperwork in one form, with its ratings at this venue.
import ./entries { Entry, entries_in, entries_of }
import ./paperwork { Cable, DistributionBox, Fixture, Outlet, Rig, Supply, Venue }
import ./phase { Phases }
import ./ratings { Tables, box_rating }
import ./tree { PartRatings }
import ./units { Celsius, Volts }
import ./fixtures { Feed }

pub type Kind = supply | cable | box | outlet | fixture(min_volts: Volts, max_volts: Volts)

pub data Sockets { connector: Text, count: Size }

// `microohms` is the resistance of one conductor.
pub data Hardware { kind: Kind, plug: Text? = none, sockets: Sockets? = none, microohms: Int = 0 }

// A box feeds only its own outlets, and a fixture feeds nothing.
pub fn Hardware.can_feed(self, other: Hardware) -> Bool {
  @sockets is not none or (@kind is :box and other.kind is :outlet)
}

// Where a part gets its power. One that names no phases has all of its source's.
pub type Source = mains(Feed) | part(name: Text, phases: Phases?)

pub data Item {
  name: Text,
  source: Source,
  ratings: PartRatings,
  hardware: Hardware,
  is_dimmer: Bool = false,
  entry: ProofOnly<Entry>,
}

// Whether the item says just what its entry does.
pub spec fn Item.is_faithful(self, tables: Tables, venue_celsius: Int) -> Bool {
  opaque

  @name.bytes == @entry.name()
    and @is_dimmer == @entry.is_dimmer()
    and @entry.has_ratings(@ratings, tables, venue_celsius)
    and @entry.has_hardware(@hardware, tables)
    and match @source {
      :mains(feed) => @entry.supplies(feed)
      :part(name, phases) => @entry.source() == name and @entry.phases() == phases
    }
}

// Whether there's a faithful item for each of these entries, in order.
pub spec fn are_items_for(
  items: [Item],
  listed: [Entry],
  tables: Tables,
  venue_celsius: Int,
) -> Bool {
  items.size == listed.size and every i, item in items {
    item.entry == listed[i] and item.is_faithful(tables, venue_celsius)
  }
}

pub fn list(rig: Rig, venue: Venue) -> List<Item> {
  claim if succeeds {
    are_items_for(result, entries_in(rig, venue), rig.tables, venue.ambient_c)
  }

  venue.supplies.map(supply => supply_item(rig.tables, supply))
    + rig.cables.map(cable => cable_item(rig.tables, cable, venue.ambient_c))
    + box_and_outlet_items(rig.tables, rig.boxes)
    + rig.fixtures.map(fixture => fixture_item(rig.tables, fixture))
}

fn box_and_outlet_items(tables: Tables, boxes: [DistributionBox]) -> List<Item> {
  claim if succeeds {
    every celsius: Celsius {
      are_items_for(result, boxes.flat_map(box => entries_of(box)), tables, celsius)
    }
  }

  var items = List<Item>()
  for box in boxes {
    items.append(
      [box_item(tables, box)] + box.outlets.map(outlet => outlet_item(tables, box, outlet))
    )
  }

  items
}

fn supply_item(tables: Tables, supply: Supply) -> Item {
  claim result.entry == :supply(supply)
    and every celsius: Celsius { result.is_faithful(tables, celsius) }

  Item {
    entry: proof_only(:supply(supply)),
    name: supply.name,
    source: :mains(Feed { phases: supply.phases, phase_volts: supply.volts_to_neutral }),
    ratings: [tables.breaker_rating(supply.breaker)],
    hardware: Hardware {
      kind: :supply,
      sockets: Sockets { connector: supply.socket, count: supply.sockets },
    },
  }
}

// A socket needs no rating of its own. It carries just what its plug does, and has to match it.
fn cable_item(tables: Tables, cable: Cable, venue_celsius: Celsius) -> Item {
  claim if succeeds {
    result.entry == :cable(cable) and result.is_faithful(tables, venue_celsius)
  }

  kind = tables.cable_type(cable.name, cable.kind)
  celsius = max(venue_celsius, cable.ambient_c else venue_celsius)
  Item {
    entry: proof_only(:cable(cable)),
    name: cable.name,
    source: :part(cable.from, none),
    ratings: [
      tables.cable_rating(cable.name, kind, celsius, cable.bundle),
      tables.plug_rating(cable.name, kind.plug),
    ],
    hardware: Hardware {
      kind: :cable,
      plug: kind.plug,
      sockets: Sockets { connector: kind.socket, count: kind.sockets },
      microohms: (kind.ohms_per_1000.units * cable.length.units).ceil_div(1000),
    },
  }
}

fn box_item(tables: Tables, box: DistributionBox) -> Item {
  claim if succeeds {
    result.entry == :box(box) and every celsius: Celsius { result.is_faithful(tables, celsius) }
  }

  var limits: PartRatings = [box_rating(box.amps), tables.plug_rating(box.name, box.plug)]
  if box.breaker is some(amps) { limits.push(tables.breaker_rating(amps)) }
  Item {
    entry: proof_only(:box(box)),
    name: box.name,
    source: :part(box.from, none),
    ratings: limits,
    hardware: Hardware { kind: :box, plug: box.plug },
  }
}

fn outlet_item(tables: Tables, box: DistributionBox, outlet: Outlet) -> Item {
  claim result.entry == :outlet(box, outlet)
    and every celsius: Celsius { result.is_faithful(tables, celsius) }

  limit = if outlet.breaker is some(amps) {
    tables.breaker_rating(amps)
  } else {
    box_rating(box.amps)
  }

  Item {
    entry: proof_only(:outlet(box, outlet)),
    name: "{box.name}/{outlet.name}",
    source: :part(box.name, outlet.phases),
    ratings: [limit],
    hardware: Hardware {
      kind: :outlet,
      sockets: Sockets { connector: outlet.socket, count: outlet.sockets },
    },
    is_dimmer: outlet.dimmer,
  }
}

fn fixture_item(tables: Tables, fixture: Fixture) -> Item {
  claim if succeeds {
    result.entry == :fixture(fixture)
      and every celsius: Celsius { result.is_faithful(tables, celsius) }
  }

  kind = tables.fixture_type(fixture.name, fixture.kind)
  Item {
    entry: proof_only(:fixture(fixture)),
    name: fixture.name,
    source: :part(fixture.from, none),
    ratings: [tables.plug_rating(fixture.name, kind.plug)],
    hardware: Hardware { kind: :fixture(kind.min_volts, kind.max_volts), plug: kind.plug },
  }
}
