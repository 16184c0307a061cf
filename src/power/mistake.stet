// Why a rig can't be judged at all. A rig that's only unsafe gets a verdict.

// `item` is the name of the part or the cue that has the problem.
pub data Mistake { item: Text, problem: Problem }

pub type Problem =
  | not_in_tables(kind: Text, name: Text)
  | too_hot(celsius: Int)
  | bundle_too_large(cables: Int)

pub Mistake is Shown {
  fn text(self) -> Text {
    reason: Text = match @problem {
      :not_in_tables(kind, name) => "the rating tables have no {kind} \"{name}\""
      :too_hot(celsius) => "its derating table doesn't reach {celsius} °C"
      :bundle_too_large(cables) => "its derating table doesn't reach a bundle of {cables}"
    }

    "\"{@item}\": {reason}"
  }
}
