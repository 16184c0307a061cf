// Why a rig can't be judged at all, or trimmed as asked. A rig that's only unsafe gets a verdict.

// `item` is the name of the part, the cue, the channel or the fixture type that has the problem.
pub data Mistake { item: Text, problem: Problem }

pub type Problem =
  | not_in_tables(kind: Text, name: Text)
  | too_hot(celsius: Int)
  | bundle_too_large(cables: Int)
  | needs_curve
  | repeated_name
  | unknown_source(Text)
  | source_has_no_sockets(Text)
  | no_supply
  | blank_channel
  | unknown_channel(Text)
  | unknown_protected
  | protected_twice
  | mixed_channels(Patched, Patched)
  | no_cue_to_trim
  | trimmed_twice
  | no_cue_to_check
  | starts_after(Text)

pub data Patched { fixture: Text, channel: Text? }

fn Patched.text(self) -> Text {
  channel = @channel else return "\"{@fixture}\" has no channel"
  "\"{@fixture}\" has channel \"{channel}\""
}

pub Mistake is Shown {
  fn text(self) -> Text {
    reason: Text = match @problem {
      :not_in_tables(kind, name) => "the rating tables have no {kind} \"{name}\""
      :too_hot(celsius) => "its derating table doesn't reach {celsius} °C"
      :bundle_too_large(cables) => "its derating table doesn't reach a bundle of {cables}"
      :needs_curve => "this fixture type has lamp_volts, so it needs a curve"
      :repeated_name => "that name is used twice"
      :unknown_source(name) => "it's fed from \"{name}\", which isn't in the rig or the venue"
      :source_has_no_sockets(name) =>
        "it's fed from \"{name}\", which isn't a supply, a cable or a BOX/OUTLET"
      :no_supply => "its feed goes round in a loop, and never reaches a supply"
      :blank_channel => "its channel is blank, so name one, or leave it out for always at full"
      :unknown_channel(name) => "this cue sets channel \"{name}\", which no fixture has"
      :unknown_protected => "this channel is protected, but no fixture has it"
      :protected_twice => "this channel is protected twice"
      :mixed_channels(one, other) =>
        "this dimmer has one output, but {one.text()} and {other.text()}"
      :no_cue_to_trim => "the show has no such cue to trim"
      :trimmed_twice => "this cue is trimmed twice"
      :no_cue_to_check => "the show has no such cue to start or end a range"
      :starts_after(last) => "this cue starts the range, but comes after \"{last}\", which ends it"
    }

    "\"{@item}\": {reason}"
  }
}
