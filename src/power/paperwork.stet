// What the crew supplies: a rig that tours, and a venue for each stop.
//
// Each `from` names a supply, a cable, or an outlet as "BOX/OUTLET".
import json { Json }
import ./cues { Show }
import ./phase { Phases }
import ./ratings { Tables }
import ./units { Celsius, Count, Length, RatedAmps, Volts }

pub data Supply {
  name: Text,
  volts_to_neutral: Volts,
  phases: Phases,
  breaker: RatedAmps,
  socket: Text,
  sockets: Size = 1,
}

pub data Venue { name: Text, ambient_c: Celsius, supplies: List<Supply> }

pub data Cable {
  name: Text,
  kind: Text,
  from: Text,
  length: Length,
  bundle: Count = 1,           // How many cables run together here, counting this one.
  ambient_c: Celsius? = none,  // For a hot spot. It applies if it's hotter than the venue.
}

// An outlet that names no phases has all that reach its box.
pub data Outlet {
  name: Text,
  phases: Phases? = none,
  breaker: RatedAmps? = none,
  socket: Text,
  sockets: Size = 1,
  dimmer: Bool = false,
}

pub data DistributionBox {
  name: Text,
  from: Text,
  plug: Text,
  amps: RatedAmps,
  breaker: RatedAmps? = none,
  outlets: List<Outlet>,
}

pub data Fixture { name: Text, kind: Text, from: Text, channel: Text? = none }

pub data Rig {
  name: Text,
  tables: Tables,
  cables: List<Cable>,
  boxes: List<DistributionBox>,
  fixtures: List<Fixture>,
  show: Show,
}

pub Cable is Json { kind as "type" }
pub Fixture is Json { kind as "type" }
pub Rig is Json
pub Venue is Json
