// Makes up the tables too, for rigs with dimming curves, filaments and three-phase fixtures.
import random { Rng }
import ./fixtures { Curve, FixtureType }
import ./model { Model }
import ./paperwork { Fixture, Outlet, Rig, Venue }
import ./phase { Phases }
import ./random_rig { pick, random_rig, write_show }
import ./ratings { CableType, Connector, Step, Tables }
import ./sample_rig { cable }
import ./units { DropLimit, Percent, PowerFactor, RatedAmps, Volts, Watts }

const curves: List<Curve> = [[0, 100], [100, 100], [0, 70, 100], [10, 45, 45, 83, 100]]
const lamp_voltages: List<Volts?> = [none, none, 115, 120, 230]
const power_factors: List<PowerFactor> = [1, 0.95, 0.613]
const idle_powers: List<Watts> = [0, 0.1, 37.5, 600]
const breaker_percents: List<Percent> = [67, 80, 100]
const drop_limits: List<DropLimit> = [2.5, 5, 8]
const connectors: List<Text> = ["cam", "pin", "edison", "twist"]
const borderline_voltages: List<Volts> = [99, 100, 109, 110, 125, 126, 138, 139]
const motor_breakers: List<RatedAmps> = [5, 12.5, 30]

pub fn random_varied_rig(seed: u32) -> (Rig, Venue) {
  (plain, venue) = random_rig(seed)
  var rng = random.new(~seed), rig = plain
  add_motors(edit rng, edit rig)
  vary_tables(edit rng, edit rig.tables)
  for edit run in rig.cables {
    if rng.below(4) == 0 { run.ambient_c = 20 + rng.below(21) }
  }

  rng.shuffle(edit rig.boxes)
  rng.shuffle(edit rig.fixtures)
  write_show(edit rng, edit rig)
  for edit cue in rig.show.cues {
    for channel in cue.levels.keys() {
      if rng.below(3) == 0 { cue.levels[channel] = rng.below(101) }
    }
  }

  (rig, venue)
}

// Gives each box two three-phase outlets, with up to two motors on each. Those on a box share a
// channel.
fn add_motors(edit rng: Rng, edit rig: Rig) {
  edit tables = rig.tables
  tables.connectors["twist"] = Connector { amps: 16, phases: [3] }
  tables.cable_types["twist"] = CableType {
    ..tables.cable_types["twofer"],
    plug: "twist",
    socket: "twist",
  }

  tables.fixture_types["motor"] = FixtureType {
    ..tables.fixture_types["led"],
    plug: "twist",
    watts: 1500,
  }

  for edit box in rig.boxes {
    for name in ["m1", "m2"] {
      box.outlets.push(Outlet { name, breaker: pick(edit rng, motor_breakers), socket: "twist" })
      if rng.below(2) == 0 { continue }
      run = "{box.name} {name} run"
      rig.cables.push(cable(run, "twist", "{box.name}/{name}", 80))
      for number in 0..rng.below(3) {
        rig.fixtures.push(Fixture {
          name: "motor{number} on {run}",
          kind: "motor",
          from: run,
          channel: box.name,
        })
      }
    }
  }
}

fn vary_tables(edit rng: Rng, edit tables: Tables) {
  tables.breaker_percent = pick(edit rng, breaker_percents)
  tables.max_drop_percent = pick(edit rng, drop_limits)
  for name in tables.fixture_types.keys() {
    tables.fixture_types[name] = FixtureType {
      ..tables.fixture_types[name],
      idle_watts: pick(edit rng, idle_powers),
      power_factor: pick(edit rng, power_factors),
      lamp_volts: pick(edit rng, lamp_voltages),
      curve: pick(edit rng, curves),
    }
  }

  // These steps are out of order, and may tie with those that are there.
  edit derating = tables.deratings["rubber"]
  derating.ambient_c.push(Step { up_to: 28 + rng.below(5), percent: 93 })
  derating.bundle.push(Step { up_to: 1 + rng.below(3), percent: 77 })
}

type Slip =
  | outlet_socket
  | outlet_phases
  | socket_count
  | supply_phases
  | voltage
  | box_plug
  | adapter
  | replug

// A varied rig with a few slips, none of which stops it from being judged.
pub fn random_miswired_rig(seed: u32) -> (Rig, Venue) {
  made_up = random_varied_rig(seed)
  var rng = random.new(seed +% 1), rig = made_up.0, venue = made_up.1
  plain = Model { rig, venue }
  sockets = plain.names().filter(name => plain.sockets(name) is not none)
  for _ in 0..1 + rng.below(4) {
    edit supply = venue.supplies[rng.below(2)]
    edit box = rig.boxes[rng.below(rig.boxes.size)]
    outlet = rng.below(box.outlets.size)
    match pick(edit rng, Slip.all) {
      :outlet_socket => box.outlets[outlet].socket = pick(edit rng, connectors)
      :outlet_phases => box.outlets[outlet].phases = Phases.all.get(rng.below(8))
      :socket_count => box.outlets[outlet].sockets = rng.below(3)
      :supply_phases => supply.phases = pick(edit rng, Phases.all)
      :voltage => supply.volts_to_neutral = pick(edit rng, borderline_voltages)
      :box_plug => box.plug = pick(edit rng, connectors)
      :adapter => rig.cables[rng.below(rig.cables.size)].kind = "adapter"
      :replug => rig.fixtures[rng.below(rig.fixtures.size)].from = pick(edit rng, sockets)
    }
  }

  (rig, venue)
}
