// The three phases of a supply.
import json { Json }

pub table Phase | letter: Str {
  a             | "A"
  b             | "B"
  c             | "C"
}

pub Phase is Json { casing = :upper }

// The phases that are live in a part. A fixture on one phase is wired from it to neutral, and a
// fixture on two or three is wired between them.
pub table Phases | letters: Str | count: Int {
  a              | "A"          | 1
  b              | "B"          | 1
  c              | "C"          | 1
  ab             | "AB"         | 2
  bc             | "BC"         | 2
  ca             | "CA"         | 2
  abc            | "ABC"        | 3
}

pub fn Phases.has(self, phase: Phase) -> Bool {
  match phase {
    :a => self is :a | :ab | :ca | :abc
    :b => self is :b | :ab | :bc | :abc
    :c => self is :c | :bc | :ca | :abc
  }
}

pub fn Phases.has_all(self, others: Phases) -> Bool {
  Phase.all.all(phase => @has(phase) or not others.has(phase))
}

pub Phases is Shown {
  fn text(self) -> Text { @letters }
}

pub Phases is FromText {
  misfit = "must be one or more of the letters A, B and C"

  fn read(text: Str) -> Phases? {
    Phases.all.first_where(phases => phases.letters.bytes.sorted() == text.bytes.sorted())
  }
}

test "phases can be spelled in any order, but each only once" {
  expect Phases.read(each("AC", "CA")) == :ca
  expect Phases.read(each("", "AA", "D")) is none
}

test "a set of phases has the ones that it spells" {
  phases = each(Phases.all)
  phase = each(Phase.all)
  expect phases.has(phase) == phases.letters.contains(phase.letter)
  expect phases.count == phases.letters.size
}
