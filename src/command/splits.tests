// When a run moves whole, and when a piece is taken off it.
import server/scenarios
import ../power/paperwork { Fixture }
import ../power/sample_rig { cable }
import ./printed { advice_in, cure_in, no_move, rows_for }
import ./stop { Stop, at_town_hall, on_dimmers_at_town_hall }

fn with_spare_on_front_twofer() -> Stop {
  var stop = at_town_hall()
  stop.rig.tables.cable_types["twofer"].sockets = 3
  stop.rig.cables.push(cable("spare", "12/3", "front twofer"))
  stop
}

test "a spare cable doesn't get a sound run split, nor does a never-lit lamp" with scenarios {
  var stop = with_spare_on_front_twofer()
  for name in ["distro/3", "distro/5", "distro/6"] { stop.outlet(name).breaker = 10 }
  stop.cue("3 masque").levels["3"] = 100
  if each(false, true) {
    stop.rig.fixtures.push(Fixture {
      name: "special",
      kind: "750 W profile",
      from: "spare",
      channel: "9",
    })
  }

  report = stop.misfit_report()
  expect report.contains(no_move)
  expect rows_for("company switch", report) == ["A 33.602 32.000 3 masque 40 A breaker at 80%"]
}

test "an overfull run is split, though it has a spare cable" with scenarios {
  var stop = with_spare_on_front_twofer()
  stop.company_switch().breaker = 100
  stop.cable("front run").bundle = 6
  expect cure_in(stop.misfit_report()) == ["Move front 1 from front twofer to distro/5"]
}

test "a run that can move whole does, though another has to be split" with scenarios {
  var stop = on_dimmers_at_town_hall(breaker: 100)
  stop.outlet("distro/1").breaker = each(8, 15, 5)
  stop.cable("back run").bundle = 6
  report = stop.misfit_report()
  expect cure_in(report) == [
    "Move front run from distro/1 to distro/5",
    "Patch channel 1 to distro/5",
    "Move back 1 from back twofer to distro/6",
    "Patch channel 3 to distro/6",
  ]
    or cure_in(report) == [
      "Move front run from distro/1 to distro/6",
      "Patch channel 1 to distro/6",
      "Move back 1 from back twofer to distro/5",
      "Patch channel 3 to distro/5",
    ]
  expect stop.misfit_report("--trim") == report
}

test "a run moves whole, even if splitting it would cure its drop too" with scenarios {
  var stop = on_dimmers_at_town_hall(breaker: 100)
  stop.outlet("distro/1").breaker = 15
  stop.cable("back run").bundle = 6
  stop.cable("front run").length = 120
  report = stop.misfit_report()
  for lamp in ["front 1", "front 2"] {
    expect report.contains("\n  {lamp}: loses 6.07% in cue 3 masque,")
  }

  expect advice_in(report) == """
      Move front run from distro/1 to distro/6
        Patch channel 1 to distro/6
        Eases distro/1 phase A
      Move back 1 from back twofer to distro/5
        Patch channel 3 to distro/5
        Eases back run phase B
        See that it reaches, and check again if you add cable

    With every move made, nothing is overloaded, but other problems remain.

    Voltage drop left with every move made
      front 1: loses 5.91% in cue 3 masque, and the limit is 5.00%
      front 2: loses 5.91% in cue 3 masque, and the limit is 5.00%

    """
}

test "a move within the box comes first, even if a later one makes it needless" with scenarios {
  var stop = at_town_hall()
  stop.cable("side run").bundle = 6
  expect advice_in(stop.misfit_report()) == """
      Move front run from distro/1 to distro/5
        Eases company switch phase A
      Move side 1 from side twofer to distro/6
        Eases side run phase A, company switch phase A
        See that it reaches, and check again if you add cable

    With every move made, the rig fits.

    """
}
