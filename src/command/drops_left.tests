// What the advice says about voltage drop.
import json
import server/scenarios
import ../power/paperwork { DistributionBox, Outlet }
import ../power/sample_rig { cable }
import ./printed { advice_in, no_move, patches_in }
import ./stop { Stop, at_town_hall }

test "the report lists the drops that a move doesn't cure" with scenarios {
  var stop = at_town_hall()
  stop.cable("front run").length = 150
  expected = """
      Move front run from distro/1 to distro/5
        Eases company switch phase A

    With every move made, nothing is overloaded, but other problems remain.

    Voltage drop left with every move made
      front 1: loses 7.20% in cue 3 masque, and the limit is 5.00%
      front 2: loses 7.20% in cue 3 masque, and the limit is 5.00%

    """
  very_long = stop.misfit_report()
  expect advice_in(very_long) == expected and patches_in(stop.misfit_report("--json")) == "[]"
  expect very_long.contains("\n  front 1: loses 7.42% in cue 3 masque")

  stop.cable("front run").length = 100
  long = stop.misfit_report()
  expect advice_in(long).ends_with("phase A\n\nWith every move made, the rig fits.\n")
  expect long.contains("\n  front 1: loses 5.17% in cue 3 masque")
}

test "the drops that are left come after the overloads that are left" with scenarios {
  var stop = at_town_hall(breaker: 26)
  stop.unload_hazer()
  stop.cable("mover run").length = 400
  titles =
    advice_in(stop.misfit_report()).lines().filter(line => line.ends_with(" with every move made"))
  expect titles == ["Overloads left with every move made", "Voltage drop left with every move made"]
}

// The only spare dimmer is at the end of a very long feeder.
fn with_far_dimmer() -> Stop {
  var stop = at_town_hall()
  stop.company_switch().sockets = 2
  stop.mark_dimmers(["distro/1", "distro/4"])
  stop.cable("front run").length = 100
  stop.rig.cables.push(cable("far feeder", "#2 feeder", "company switch", 1000))
  stop.rig.boxes.push(DistributionBox {
    name: "far",
    from: "far feeder",
    plug: "camlock",
    amps: 200,
    outlets: [Outlet { name: "1", phases: :b, breaker: 20, socket: "stage pin", dimmer: true }],
  })

  stop
}

test "the report gives the old figure for a drop that a move makes worse" with scenarios {
  expected = """
      Move front run from distro/1 to far/1
        Patch channel 1 to far/1
        Eases company switch phase A
        See that it reaches, and check again if you add cable

    With every move made, nothing is overloaded, but other problems remain.

    Voltage drop left with every move made
      front 1: loses 9.03% in cue 3 masque, and the limit is 5.00% (up from 5.17%)
      front 2: loses 9.03% in cue 3 masque, and the limit is 5.00% (up from 5.17%)

    """
  expect advice_in(with_far_dimmer().misfit_report()) == expected
}

test "--json gives the drops that are left, even if there are none" with scenarios {
  expect at_town_hall().misfit_report("--json").contains(`"drops_left": []`)

  left = json.parse(with_far_dimmer().misfit_report("--json")).at("advice").at("drops_left")
  expect left.item(1).at("fixture").text() == "front 2"
    and left.item(1).at("percent").float() == 9.03
}

// The far dimmer would take the front lights past the limit in "2 island", where they're within it.
test "no move gives a range a drop that the show has only outside it" with scenarios {
  var stop = with_far_dimmer()
  stop.company_switch().breaker = 34
  expect stop.misfit_report().contains("Move front run from distro/1 to far/1")
  expect stop.misfit_report(`--from "2 island" --to "2 island"`).ends_with(no_move)
}
