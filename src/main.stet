// The command that drives the library in power/.
import cli
import io
import json { Json }
import system
import ./power/paperwork { Rig, Venue }
import ./power/ranges { CueRange }
import ./power/verdict { judge, judge_with_trims }
import ./report

// Judges whether a lighting rig fits a venue's power. Exits with 0 if it fits, 1 if it doesn't, and
// 2 if there's no verdict.
data Options {
  rig: cli.File,
  venue: cli.File,
  all: Bool,    // list the load on every part
  json: Bool,   // print the whole verdict as JSON
  trim: Bool,   // say how far to trim each cue that moves can't cure
  from: Text?,  // check from this cue on
  to: Text?,    // check up to and including this cue
}

Options is cli.Cli {
  rig as "RIG", venue as "VENUE", from as "--from CUE", to as "--to CUE"
}

data NoVerdict { message: Text }

fn read<T: Json + Owned>(file: cli.File, role: Str) -> T {
  source = io.read(file.path()) catch e { fail NoVerdict { message: "{e}" } }
  json.decode_strict<T>(source) catch e { fail NoVerdict { message: "in the {role}: {e}" } }
}

// Returns whether the rig fits.
fn run(options: Options) -> Bool {
  rig = read<Rig>(options.rig, "rig")
  venue = read<Venue>(options.venue, "venue")
  range = CueRange { from: options.from, to: options.to }
  found = (if options.trim {
    judge_with_trims(rig, venue, range)
  } else {
    judge(rig, venue, range)
  }) catch e {
    fail NoVerdict { message: "{e}" }
  }

  output = if options.json {
    json.pretty(json.encode(found)) + "\n"
  } else {
    report.text(found, rig.show, options.all)
  }

  io.with_stdout(print => print(output)) catch e {
    fail NoVerdict { message: "output was lost: {e}" }
  }

  found.fits
}

fn main() -> u8 {
  options = cli.read<Options>("rigcheck") catch e { return cli.report(e) }
  fits = run(options) catch e {
    return io.report(2, "rigcheck: {system.unquoted_line(e.message)}")
  }

  if fits { 0 } else { 1 }
}
