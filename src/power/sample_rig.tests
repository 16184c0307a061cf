// A small rig and venue that several modules' tests build on.
import ./cues { Cue, Show }
import ./paperwork { Cable, DistributionBox, Fixture, Outlet, Rig, Supply, Venue }
import ./phase { Phases }
import ./sample_tables { sample_tables }
import ./units { Length, Percent, RatedAmps }

pub fn sample_venue(breaker: RatedAmps = 100) -> Venue {
  supply = Supply { name: "main", volts_to_neutral: 120, phases: :abc, breaker, socket: "cam" }
  Venue { name: "hall", ambient_c: 25, supplies: [supply] }
}

pub fn outlet(name: Str, phases: Phases?) -> Outlet {
  Outlet { name, phases, breaker: 20, socket: "pin" }
}

pub fn cable(name: Str, kind: Str, from: Str, length: Length = 10) -> Cable {
  Cable { name, kind, from, length }
}

// A fixture's channel is its name.
pub fn lamp(name: Str, from: Str) -> Fixture { Fixture { name, kind: "lamp", from, channel: name } }
pub fn led(name: Str, from: Str) -> Fixture { Fixture { name, kind: "led", from, channel: name } }

pub fn cue(name: Str, at_full: [Text]) -> Cue {
  Cue { name, levels: Map.of(at_full, channel => (channel, Percent(100))) }
}

// Takes a channel out of every cue.
pub fn take_out_channel(edit show: Show, channel: Str) {
  for edit look in show.cues { look.levels.retain((each, _) => each != channel) }
}

// A feeder and a box named "pd", with these things plugged in, and one cue that has them all at
// full.
pub fn sample_rig(fixtures: List<Fixture>, cables: List<Cable> = []) -> Rig {
  outlets: List<Outlet> = [
    outlet("a1", :a),
    outlet("a2", :a),
    outlet("b1", :b),
    outlet("b2", :b),
    outlet("c1", :c),
    outlet("ab", :ab),
  ]
  Rig {
    name: "tour",
    tables: sample_tables(),
    cables: [cable("feeder", "feeder", "main")] + cables,
    boxes: [DistributionBox { name: "pd", from: "feeder", plug: "cam", amps: 200, outlets }],
    fixtures,
    show: Show { tracking: false, cues: [cue("full", fixtures.map(fixture => fixture.name))] },
  }
}
