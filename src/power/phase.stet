// The three phases of a supply.

pub table Phase | letter: Str {
  a             | "A"
  b             | "B"
  c             | "C"
}

// The phases that are live in a part. A fixture on one phase is wired from it to neutral, and a
// fixture on two or three is wired between them.
pub table Phases | letters: Str | count: Int {
  a              | "A"          | 1
  b              | "B"          | 1
  c              | "C"          | 1
  ab             | "AB"         | 2
  bc             | "BC"         | 2
  ca             | "CA"         | 2
  abc            | "ABC"        | 3
}

pub fn Phases.has(self, phase: Phase) -> Bool {
  match phase {
    :a => self is :a | :ab | :ca | :abc
    :b => self is :b | :ab | :bc | :abc
    :c => self is :c | :bc | :ca | :abc
  }
}

test "a set of phases has the ones that it spells" {
  phases = each(Phases.all)
  phase = each(Phase.all)
  expect phases.has(phase) == phases.letters.contains(phase.letter)
  expect phases.count == phases.letters.size
}
