// Says which of two moves the search tries first.
import ./moves { Move }
import ./wiring { Wiring }

// How far a move takes a plug, nearest first. `same_kind` is from one box's outlet to another's, or
// from the end of one cable to the end of another.
pub type Reach = same_box | same_kind | elsewhere

pub fn reach(wiring: Wiring, move: Move) -> Reach {
  kind = wiring.hardware[move.from].kind
  if kind != wiring.hardware[move.to].kind { return :elsewhere }
  is_one_box =
    kind is :outlet and wiring.tree.parts[move.from].parent == wiring.tree.parts[move.to].parent
  if is_one_box { :same_box } else { :same_kind }
}

pub data Candidate { move: Move, reach: Reach, relief: i128 }

// The nearest move comes first, then the one that removes most overload, and then a move before a
// swap. Ties go by the order of the tree.
fn Candidate.rank(self) -> (Int, i128, Bool, Int, Int) {
  (Int(@reach), -@relief, @move.partner is not none, @move.circuit, @move.to)
}

pub fn is_better(a: Candidate, b: Candidate) -> Bool { a.rank() < b.rank() }
