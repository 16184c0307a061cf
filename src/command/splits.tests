// When a run moves whole, and when a piece is taken off it.
import server/scenarios
import ./printed { advice_in }
import ./stop { at_town_hall, on_dimmers_at_town_hall }

test "a run moves whole, even if splitting it would cure its drop too" with scenarios {
  var stop = on_dimmers_at_town_hall(breaker: 100)
  stop.outlet("distro/1").breaker = 15
  stop.cable("back run").bundle = 6
  stop.cable("front run").length = 120
  report = stop.misfit_report()
  for lamp in ["front 1", "front 2"] {
    expect report.contains("\n  {lamp}: loses 6.07% in cue 3 masque,")
  }

  expect advice_in(report) == """
      Move front run from distro/1 to distro/6
        Patch channel 1 to distro/6
        Eases distro/1 phase A
      Move back 1 from back twofer to distro/5
        Patch channel 3 to distro/5
        Eases back run phase B
        See that it reaches, and check again if you add cable

    With every move made, nothing is overloaded, but other problems remain.

    Voltage drop left with every move made
      front 1: loses 5.91% in cue 3 masque, and the limit is 5.00%
      front 2: loses 5.91% in cue 3 masque, and the limit is 5.00%

    """
}

test "a move within the box comes first, even if a later one makes it needless" with scenarios {
  var stop = at_town_hall()
  stop.cable("side run").bundle = 6
  expect advice_in(stop.misfit_report()) == """
      Move front run from distro/1 to distro/5
        Eases company switch phase A
      Move side 1 from side twofer to distro/6
        Eases side run phase A, company switch phase A
        See that it reaches, and check again if you add cable

    With every move made, the rig fits.

    """
}
