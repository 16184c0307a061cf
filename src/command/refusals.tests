// Paperwork that gets no verdict.
import server/scenarios
import ../main { run_on }
import ./stop { opera_house, retyped, tempest, town_hall }

test "a number may have only so many digits after the point" with scenarios {
  (name, before, allowed, too_exact) =
    each(("front run", `"length": 75`, ".25", ".255"), ("hazer", `"watts": 900`, ".5", ".55"))
  expect run_on(retyped(name, before, before + allowed), opera_house).exit_code == 0

  ran = run_on(retyped(name, before, before + too_exact), opera_house)
  expect ran.exit_code == 2 and ran.stderr.contains("after the point")
}

// Each has the name that its refusal gives, and then the change to the rig's file that makes it.
const mistakes_in_order: List<(Text, (Text, Text, Text))> = [
  ("cyc", ("cyc", `"channel": "4"`, `"channel": " "`)),
  ("1 storm", ("1 storm", `"5": 100`, `"5": 100, "9": 100`)),
  ("8", ("tracking", "false", `false, "protected": ["8"]`)),
  ("750 W profile", ("750 W profile", "[0, 47, 69, 86, 100]", "null")),
  ("mover run", ("mover run", "12/3 208", "zip")),
  ("hazer", ("hazer", "distro/8", "distro/99")),
  ("distro/1", ("front 2", `"channel": "1"`, `"channel": "2"`)),
]

test "mistakes are named in a fixed order, and one in the range comes last" with scenarios {
  mended = each(0..=mistakes_in_order.size)
  var rig = retyped("1", `"phases": "A"`, `"phases": "A", "dimmer": true`)
  for (_, (name, before, after)) in mistakes_in_order[mended..] {
    rig = retyped(name, before, after, rig)
  }

  named = mistakes_in_order.get(mended)?.0 else "bows"
  ran = run_on(rig, town_hall, "--to bows")
  expect ran.exit_code == 2 and ran.stderr.starts_with("rigcheck: \"{named}\": ")
}
