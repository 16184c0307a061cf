// Picks out the cues that a verdict is about.
import ./cues { Show }
import ./mistake { Mistake }

// The first and last cue to check, by name. One that's left out is the show's own first or last.
pub data CueRange { from: Text? = none, to: Text? = none }

// Whether this cue is the dark state, or the range has started by then and hasn't yet ended.
pub spec fn CueRange.covers(self, cue: Int, show: Show) -> Bool {
  has_started = @from is none or any i, look in show.cues { i + 1 <= cue and @from == look.name }
  has_ended = any i, look in show.cues { i + 1 < cue and @to == look.name }
  cue == 0 or (has_started and not has_ended)
}

// Whether each end that's given is a cue of the show, and the range doesn't end before it starts.
pub spec fn CueRange.suits(self, show: Show) -> Bool {
  (@from is none or any i, look in show.cues { @from == look.name and @covers(i + 1, show) })
    and (@to is none or any look in show.cues { @to == look.name })
}

// A range by the cues' numbers. In a show with no cues, `first` is past `last`.
pub data Span { first: Size, last: Size }

// The dark state is checked along with any range.
pub fn Span.has(self, cue: Int) -> Bool { cue == 0 or @first <= cue <= @last }

pub spec fn Span.is_of(self, range: CueRange, show: Show) -> Bool {
  opaque

  every cue in 0..show.cues.size + 1 { @has(cue) == range.covers(cue, show) }
}

pub data Ends { from: Text, to: Text }

pub fn Span.ends(self, show: Show) -> Ends {
  Ends { from: show.cue_name(@first), to: show.cue_name(@last) }
}

// Given an amount for each cue of the show, returns the first checked cue that has the most.
pub fn Span.worst_cue<T: Ordered + Plain>(self, amounts: [T]) -> Size {
  claim result < amounts.size and @has(result)
  claim every cue, amount in amounts {
    if @has(cue) { amount <= amounts[result] }
  }

  offset = amounts[@first..@last + 1].find_max_by(amount => amount) else return 0
  if amounts[@first + offset] > amounts[0] { @first + offset } else { 0 }
}

// Fails with a Mistake if an end isn't one of the show's cues, or the two are out of order.
pub fn CueRange.span_in(self, show: Show) -> Span {
  claim succeeds == @suits(show)
  claim if succeeds { result.is_of(self, show) }

  first = if @from is some(name) { number_of(name, show) } else { 1 }
  last = if @to is some(name) { number_of(name, show) } else { show.cues.size }
  if @from is some(from) and @to is some(to) and first > last {
    fail Mistake { item: from, problem: :starts_after(to) }
  }

  Span { first, last }
}

fn number_of(name: Str, show: Show) -> Size {
  position = show.cues.find_where(cue => cue.name == name)
    else fail Mistake { item: name, problem: :no_cue_to_check }
  position + 1
}
