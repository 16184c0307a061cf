// Lists every part in the paperwork in one form, with its ratings at this venue.
import ./paperwork { Cable, DistributionBox, Fixture, Outlet, Rig, Supply, Venue }
import ./phase { Phases }
import ./ratings { Tables, box_rating }
import ./tree { PartRatings }
import ./units { Celsius, Volts }
import ./fixtures { Feed }

pub type Kind = supply | cable | box | outlet | fixture(min_volts: Volts, max_volts: Volts)

pub data Sockets { connector: Text, count: Size }

// `microohms` is the resistance of one conductor.
pub data Hardware { kind: Kind, plug: Text? = none, sockets: Sockets? = none, microohms: Int = 0 }

// Where a part gets its power. One that names no phases has all of its source's.
pub type Source = mains(Feed) | part(name: Text, phases: Phases?)

pub data Item {
  name: Text,
  source: Source,
  ratings: PartRatings,
  hardware: Hardware,
  is_dimmer: Bool = false,
}

pub fn list(rig: Rig, venue: Venue) -> List<Item> {
  var items = venue.supplies.map(supply => supply_item(rig.tables, supply))
  for cable in rig.cables { items.push(cable_item(rig.tables, cable, venue.ambient_c)) }
  for box in rig.boxes {
    items.push(box_item(rig.tables, box))
    for outlet in box.outlets { items.push(outlet_item(rig.tables, box, outlet)) }
  }

  for fixture in rig.fixtures { items.push(fixture_item(rig.tables, fixture)) }

  items
}

fn supply_item(tables: Tables, supply: Supply) -> Item {
  Item {
    name: supply.name,
    source: :mains(Feed { phases: supply.phases, phase_volts: supply.volts_to_neutral }),
    ratings: [tables.breaker_rating(supply.breaker)],
    hardware: Hardware {
      kind: :supply,
      sockets: Sockets { connector: supply.socket, count: supply.sockets },
    },
  }
}

// A socket needs no rating of its own. It carries just what its plug does, and has to match it.
fn cable_item(tables: Tables, cable: Cable, venue_celsius: Celsius) -> Item {
  kind = tables.cable_type(cable.name, cable.kind)
  celsius = max(venue_celsius, cable.ambient_c else venue_celsius)
  Item {
    name: cable.name,
    source: :part(cable.from, none),
    ratings: [
      tables.cable_rating(cable.name, kind, celsius, cable.bundle),
      tables.plug_rating(cable.name, kind.plug),
    ],
    hardware: Hardware {
      kind: :cable,
      plug: kind.plug,
      sockets: Sockets { connector: kind.socket, count: kind.sockets },
      microohms: (kind.ohms_per_1000.units * cable.length.units).ceil_div(1000),
    },
  }
}

fn box_item(tables: Tables, box: DistributionBox) -> Item {
  var limits: PartRatings = [box_rating(box.amps), tables.plug_rating(box.name, box.plug)]
  if box.breaker is some(amps) { limits.push(tables.breaker_rating(amps)) }
  Item {
    name: box.name,
    source: :part(box.from, none),
    ratings: limits,
    hardware: Hardware { kind: :box, plug: box.plug },
  }
}

fn outlet_item(tables: Tables, box: DistributionBox, outlet: Outlet) -> Item {
  limit = if outlet.breaker is some(amps) {
    tables.breaker_rating(amps)
  } else {
    box_rating(box.amps)
  }

  Item {
    name: "{box.name}/{outlet.name}",
    source: :part(box.name, outlet.phases),
    ratings: [limit],
    hardware: Hardware {
      kind: :outlet,
      sockets: Sockets { connector: outlet.socket, count: outlet.sockets },
    },
    is_dimmer: outlet.dimmer,
  }
}

fn fixture_item(tables: Tables, fixture: Fixture) -> Item {
  kind = tables.fixture_type(fixture.name, fixture.kind)
  Item {
    name: fixture.name,
    source: :part(fixture.from, none),
    ratings: [tables.plug_rating(fixture.name, kind.plug)],
    hardware: Hardware { kind: :fixture(kind.min_volts, kind.max_volts), plug: kind.plug },
  }
}
