// What the paperwork says about each part. Only claims use this, to tie a tree to the crew's rig.
import ./fixtures { Feed }
import ./inventory { Hardware }
import ./paperwork { Cable, DistributionBox, Fixture, Outlet, Rig, Supply, Venue }
import ./phase { Phases }
import ./ratings { Tables }
import ./tree { Part, Rating }

pub type Entry =
  | supply(Supply)
  | cable(Cable)
  | box(DistributionBox)
  | outlet(DistributionBox, Outlet)
  | fixture(Fixture)

pub spec fn entries_in(rig: Rig, venue: Venue) -> [Entry] {
  venue.supplies.map(supply => Entry.supply(supply))
    + rig.cables.map(cable => Entry.cable(cable))
    + rig.boxes.flat_map(box => entries_of(box))
    + rig.fixtures.map(fixture => Entry.fixture(fixture))
}

pub spec fn entries_of(box: DistributionBox) -> [Entry] {
  [Entry.box(box)] + box.outlets.map(outlet => Entry.outlet(box, outlet))
}

pub spec fn Entry.name(self) -> [u8] {
  opaque

  match self {
    :supply(supply) => supply.name.bytes
    :cable(cable) => cable.name.bytes
    :box(box) => box.name.bytes
    :outlet(box, outlet) => box.name.bytes + ['/'] + outlet.name.bytes
    :fixture(fixture) => fixture.name.bytes
  }
}

pub spec fn have_distinct_names(listed: [Entry]) -> Bool {
  every i in 0..listed.size {
    every j in 0..i { listed[i].name() != listed[j].name() }
  }
}

// Whether the part has this entry's name, ratings, dimmer mark and hardware.
pub spec fn Entry.describes(
  self,
  part: Part,
  hardware: Hardware,
  tables: Tables,
  venue_celsius: Int,
) -> Bool {
  part.name.bytes == @name()
    and part.is_dimmer == @is_dimmer()
    and @has_ratings(part.ratings, tables, venue_celsius)
    and @has_hardware(hardware, tables)
}

// The name of the part that feeds this one.
pub spec fn Entry.source(self) -> Text? {
  match self {
    :supply(_) => none
    :cable(cable) => cable.from
    :box(box) => box.from
    :outlet(box, _) => box.name
    :fixture(fixture) => fixture.from
  }
}

// This is none for a part that has all of its source's.
pub spec fn Entry.phases(self) -> Phases? {
  match self {
    :supply(supply) => supply.phases
    :outlet(_, outlet) => outlet.phases
    :cable(_) | :box(_) | :fixture(_) => none
  }
}

pub spec fn Entry.supplies(self, feed: Feed) -> Bool {
  self is :supply(supply)
    and feed.phases == supply.phases
    and feed.phase_volts == supply.volts_to_neutral
}

pub spec fn Entry.is_dimmer(self) -> Bool { self is :outlet(_, outlet) and outlet.dimmer }

// Every limit on the part's current, in milliamps.
spec fn Entry.limits(self, tables: Tables, venue_celsius: Int) -> [Int] {
  match self {
    :supply(supply) => [tables.breaker_limit(supply.breaker)]
    :cable(cable) => {
      kind = tables.cable_types.get(cable.kind) else return []
      celsius = if cable.ambient_c is some(spot) { max(spot, venue_celsius) } else { venue_celsius }
      [tables.cable_limit(kind, celsius, cable.bundle), tables.plug_limit(kind.plug)]
    }
    :box(box) => {
      amps = box.breaker else return [box.amps.units, tables.plug_limit(box.plug)]
      [box.amps.units, tables.plug_limit(box.plug), tables.breaker_limit(amps)]
    }
    :outlet(box, outlet) => [
      if outlet.breaker is some(amps) { tables.breaker_limit(amps) } else { box.amps.units },
    ]
    :fixture(fixture) => {
      kind = tables.fixture_types.get(fixture.kind) else return []
      [tables.plug_limit(kind.plug)]
    }
  }
}

pub spec fn Entry.has_ratings(self, ratings: [Rating], tables: Tables, venue_celsius: Int) -> Bool {
  opaque

  limits = @limits(tables, venue_celsius)
  ratings.size == limits.size and every i, rating in ratings { rating.milliamps == limits[i] }
}

pub spec fn Entry.has_hardware(self, hardware: Hardware, tables: Tables) -> Bool {
  opaque

  match self {
    :supply(supply) => hardware.kind is :supply
      and hardware.plug is none
      and has_sockets(hardware, supply.socket, supply.sockets)
    :cable(cable) => tables.cable_types.get(cable.kind) is some(kind)
      and hardware.kind is :cable
      and hardware.plug == kind.plug
      and has_sockets(hardware, kind.socket, kind.sockets)
      and hardware.microohms == (kind.ohms_per_1000.units * cable.length.units).ceil_div(1000)
    :box(box) => hardware.kind is :box and hardware.plug == box.plug and hardware.sockets is none
    :outlet(_, outlet) => hardware.kind is :outlet
      and hardware.plug is none
      and has_sockets(hardware, outlet.socket, outlet.sockets)
    :fixture(fixture) => tables.fixture_types.get(fixture.kind) is some(kind)
      and hardware.kind == :fixture(kind.min_volts, kind.max_volts)
      and hardware.plug == kind.plug
      and hardware.sockets is none
  }
}

spec fn has_sockets(hardware: Hardware, connector: Str, count: Int) -> Bool {
  hardware.sockets is some(sockets) and sockets.connector == connector and sockets.count == count
}
