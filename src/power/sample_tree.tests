// A small tree that several modules' tests share.
import ./phase { Phases }
import ./tree { Part, PartId, Rating, Tree }

pub const supply = 0
pub const feeder = 1
pub const outlet_a = 2
pub const outlet_b = 3
pub const outlet_ab = 4
pub const second_outlet_b = 5

pub fn part(name: Str, parent: PartId?, phases: Phases, milliamps: Int) -> Part {
  Part { name, parent, phases, ratings: [Rating { milliamps, source: "rating" }] }
}

pub fn sample_tree() -> Tree {
  var tree = Tree.new()
  _ = tree.add(part("supply", none, :abc, 100))
  _ = tree.add(part("feeder", supply, :abc, 30))
  _ = tree.add(part("a", feeder, :a, 20))
  _ = tree.add(part("b", feeder, :b, 20))
  _ = tree.add(part("ab", feeder, :ab, 20))
  _ = tree.add(part("second b", feeder, :b, 20))
  tree
}
