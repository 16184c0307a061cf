// Where lamps that no cue lights may be moved.
import server/scenarios
import ../power/sample_rig { take_out_channel }
import ./printed { cure_in, no_move, rows_for }
import ./stop { Stop, at_town_hall }

// Front run is too much for its dimmer, and no cue lights the lamps on back run.
fn with_unlit_back() -> Stop {
  var stop = at_town_hall(breaker: 100)
  stop.mark_dimmers(["distro/1", "distro/2", "distro/4"])
  stop.outlet("distro/1").breaker = 10
  take_out_channel(edit stop.rig.show, "3")
  stop
}

const front_and_back_swapped: List<Text> = [
  "Swap front run from distro/1 to distro/2, and back run from distro/2 to distro/1",
  "Patch channel 1 to distro/2",
  "Patch channel 3 to distro/1",
]

test "never-lit lamps aren't swapped to an outlet that can't carry them" with scenarios {
  var stop = with_unlit_back()
  report = stop.misfit_report()
  expect report.contains(no_move)
  expect rows_for("distro/1", report) == ["A 13.612 8.000 3 masque 10 A breaker at 80%"]
  expect report.contains("\nNever lit, so counted only at idle\n  back 1\n  back 2\n")

  stop.mark_dimmers(["distro/5"])
  expect cure_in(stop.misfit_report())
    == ["Move front run from distro/1 to distro/5", "Patch channel 1 to distro/5"]
}

test "a never-lit lamp may go to an outlet that it would just fill" with scenarios {
  var stop = with_unlit_back()
  stop.remove_fixture("back 2")
  stop.outlet("distro/1").breaker = 8.508
  expect cure_in(stop.misfit_report()) == front_and_back_swapped

  stop.outlet("distro/1").breaker = 8.507
  expect stop.misfit_report().contains(no_move)
}

test "lamps that are lit only outside the range are swapped as lit ones" with scenarios {
  var stop = with_unlit_back()
  stop.cue("1 storm").levels["3"] = 10
  expect cure_in(stop.misfit_report(`--from "2 island"`)) == front_and_back_swapped
}
