// The Tempest from examples/, at one stop of its tour. A test changes parts of it by name, and then
// runs the real command on it.
import json
import server/scenarios { CommandResult }
import ../main { run_on }
import ../power/cues { Cue }
import ../power/paperwork { Cable, Fixture, Outlet, Rig, Supply, Venue }
import ../power/sample_rig { cue }
import ../power/units { RatedAmps }

pub const tempest: Str = embed "../../examples/rig.json"
pub const opera_house: Str = embed "../../examples/opera-house.json"
pub const town_hall: Str = embed "../../examples/town-hall.json"

pub data Stop { rig: Rig, venue: Venue }

fn tempest_at(venue: Str) -> Stop {
  Stop { rig: json.decode_strict<Rig>(tempest), venue: json.decode_strict<Venue>(venue) }
}

pub fn at_opera_house() -> Stop { tempest_at(opera_house) }

// `breaker` takes the place of the company switch's own.
pub fn at_town_hall(breaker: RatedAmps? = none) -> Stop {
  var stop = tempest_at(town_hall)
  if breaker is some(amps) { stop.company_switch().breaker = amps }
  stop
}

// The profiles' outlets are dimmers, and so are the two that are spare.
pub fn on_dimmers_at_town_hall(breaker: RatedAmps? = none) -> Stop {
  var stop = at_town_hall(breaker)
  stop.mark_dimmers(["distro/1", "distro/2", "distro/4", "distro/5", "distro/6"])
  stop
}

// The Town Hall's one move is made already.
pub fn replugged_at_town_hall(breaker: RatedAmps) -> Stop {
  var stop = at_town_hall(breaker)
  stop.cable("front run").from = "distro/5"
  stop
}

// A show that tracks takes the place of The Tempest's own.
pub fn tracking_at_town_hall(breaker: RatedAmps? = none) -> Stop {
  var stop = at_town_hall(breaker)
  stop.rig.show.tracking = true
  stop.rig.show.cues = [
    cue("dawn", ["1", "5"]),
    cue("noon", ["2", "3", "4"]),
    cue("hold", []),
    Cue { name: "dusk", levels: Map.of_pairs([("2", 0), ("3", 0)]) },
  ]
  stop
}

pub fn Stop.company_switch(self) -> edit Supply { @venue.supplies[0] }

pub fn Stop.cable(self, name: Str) -> edit Cable {
  @rig.cables.first_where(cable => cable.name == name) else panic("no such cable")
}

pub fn Stop.outlet(self, name: Str) -> edit Outlet {
  @rig.boxes[0].outlets.first_where(outlet => "distro/{outlet.name}" == name)
    else panic("no such outlet")
}

pub fn Stop.fixture(self, name: Str) -> edit Fixture {
  @rig.fixtures.first_where(fixture => fixture.name == name) else panic("no such fixture")
}

pub fn Stop.cue(self, name: Str) -> edit Cue {
  @rig.show.cues.first_where(cue => cue.name == name) else panic("no such cue")
}

pub fn Stop.mark_dimmers(edit self, outlets: [Str]) {
  for name in outlets { @outlet(name).dimmer = true }
}

pub fn Stop.remove_outlets(edit self, outlets: [Str]) {
  @rig.boxes[0].outlets.retain(outlet => not outlets.has("distro/{outlet.name}"))
}

pub fn Stop.remove_fixture(edit self, name: Str) {
  @rig.fixtures.retain(fixture => fixture.name != name)
}

// The hazer stays plugged in, but draws nothing.
pub fn Stop.unload_hazer(edit self) {
  edit hazer = @rig.tables.fixture_types["hazer"]
  hazer.idle_watts = 0
  hazer.watts = 0
}

pub fn Stop.run(self, flags: Str = "") -> CommandResult {
  run_on(json.encode(@rig), json.encode(@venue), flags)
}

// Changes the first line of a rig's file that has both the name and `before`. This is for what a
// Stop can't hold, such as a null or a misspelled field.
pub fn retyped(name: Str, before: Str, after: Str, rig: Str = tempest) -> Text {
  var lines = rig.lines().map(line => "{line}")
  at = lines.find_where(line => line.contains("\"{name}\"") and line.contains(before))
    else panic("no such line")
  lines[at] = lines[at].replace(before, after)
  lines.join("\n")
}

// What's printed for a rig that has to be found not to fit.
pub fn Stop.misfit_report(self, flags: Str = "") -> Text {
  ran = @run(flags)
  expect ran.exit_code == 1
  ran.stdout
}
