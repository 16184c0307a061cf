// Paperwork that gets no verdict.
import json
import server/scenarios
import ../main { run_on }
import ../power/paperwork { Rig }
import ../power/verdict { judge }
import ../report
import ./printed { refused }
import ./stop { at_opera_house, at_town_hall, opera_house, retyped, tempest, town_hall }

test "paperwork that can't be judged exits with 2" with scenarios {
  expect run_on(tempest, opera_house, files: "rig nowhere")
    == refused(`"nowhere": no such file or folder`)
  expect run_on(retyped("front run", `"length": 75`, `"length": -1`), opera_house)
    == refused(`in the rig: "cables[1].length": must be more than 0 and at most 100000`)
  expect run_on(retyped("front run", "bundle", "bundel"), opera_house)
    == refused(`in the rig: "cables[1]": line 45: bundel isn't allowed here. Did you mean bundle?`)
  expect run_on(retyped("cyc", "distro/3", "distro/33"), opera_house)
    == refused(`"cyc": it's fed from "distro/33", which isn't in the rig or the venue`)
}

test "a field, a channel or a table's entry that's given twice is refused" with scenarios {
  (name, once, twice) = each(
    ("front run", `"length": 75`, `"length": 75, "length": 1`),
    ("1 storm", `"5": 100`, `"5": 100, "5": 0`),
    ("connectors", `{`, `{"edison": {"amps": 1, "phases": [1]},`),
  )
  ran = run_on(retyped(name, once, twice), opera_house)
  expect ran.exit_code == 2 and ran.stderr.ends_with("appears twice\n")
}

test "a number may have only so many digits after the point" with scenarios {
  (name, before, allowed, too_exact) =
    each(("front run", `"length": 75`, ".25", ".255"), ("hazer", `"watts": 900`, ".5", ".55"))
  expect run_on(retyped(name, before, before + allowed), opera_house).exit_code == 0

  ran = run_on(retyped(name, before, before + too_exact), opera_house)
  expect ran.exit_code == 2 and ran.stderr.contains("after the point")
}

test "a part that the tables don't cover is refused" with scenarios {
  var bundled = at_opera_house(), hot = at_opera_house(), unrated = at_opera_house()
  bundled.cable("front run").bundle = 300
  expect bundled.run() == refused(`"front run": its derating table doesn't reach a bundle of 300`)

  hot.cable("back run").ambient_c = 380
  expect hot.run() == refused(`"back run": its derating table doesn't reach 380 °C`)

  unrated.rig.tables.cable_types["#2 feeder"].derating = "no rubber"
  expect unrated.run() == refused(`"feeder": the rating tables have no derating "no rubber"`)
}

test "a protected channel has to be a fixture's, and be listed once" with scenarios {
  var stop = at_opera_house()
  flags = each("", "--trim")
  stop.rig.show.protected = ["9"]
  expect stop.run(flags) == refused(`"9": this channel is protected, but no fixture has it`)

  stop.rig.show.protected = ["1", "1"]
  expect stop.run(flags) == refused(`"1": this channel is protected twice`)

  stop.rig.show.protected = ["3", "1"]
  expect stop.run(flags) == run_on(tempest, opera_house)
}

// Each has the name that its refusal gives, and then the change to the rig's file that makes it.
const mistakes_in_order: List<(Text, (Text, Text, Text))> = [
  ("cyc", ("cyc", `"channel": "4"`, `"channel": " "`)),
  ("1 storm", ("1 storm", `"5": 100`, `"5": 100, "9": 100`)),
  ("8", ("tracking", "false", `false, "protected": ["8"]`)),
  ("750 W profile", ("750 W profile", "[0, 47, 69, 86, 100]", "null")),
  ("mover run", ("mover run", "12/3 208", "zip")),
  ("hazer", ("hazer", "distro/8", "distro/99")),
  ("distro/1", ("front 2", `"channel": "1"`, `"channel": "2"`)),
]

test "mistakes are named in a fixed order, and one in the range comes last" with scenarios {
  mended = each(0..=mistakes_in_order.size)
  var rig = retyped("1", `"phases": "A"`, `"phases": "A", "dimmer": true`)
  for (_, (name, before, after)) in mistakes_in_order[mended..] {
    rig = retyped(name, before, after, rig)
  }

  named = mistakes_in_order.get(mended)?.0 else "bows"
  ran = run_on(rig, town_hall, "--to bows")
  expect ran.exit_code == 2 and ran.stderr.starts_with("rigcheck: \"{named}\": ")
}

test "a rig with one character changed is refused or judged, and never crashes" (
  position: u16,
  byte: u8,
) {
  var damaged = copy tempest.bytes
  damaged[Int(position) % damaged.size] = byte
  rig = json.decode_strict<Rig>(damaged) catch _ { return }
  found = judge(rig, at_town_hall().venue) catch _ { return }
  expect report.text(found, rig.show, true).contains("DOES NOT FIT") == not found.fits
}
