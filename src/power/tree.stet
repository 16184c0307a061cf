// The tree of parts that current flows through, from each supply down to the fixtures' own plugs.
import ./phase { Phase, Phases }

pub type Milliamps = Int

// A part's position in its tree.
pub type PartId = Size

// One limit on a part's current. `source` says what sets it, as in "20 A breaker at 80%".
pub data Rating { milliamps: Milliamps, source: Text }

pub type PartRatings = List<Rating> where it.size > 0

// A supply, a cable, a box, one of a box's outlets, or a fixture. Only a supply has no parent.
pub data Part {
  name: Text,
  parent: PartId?,
  phases: Phases,
  ratings: PartRatings,
  is_dimmer: Bool = false,
}

pub fn Part.weakest(self) -> Rating {
  claim @ratings.has(result)
  claim every rating in @ratings { result.milliamps <= rating.milliamps }

  @ratings.min_by(rating => rating.milliamps) else panic("a part has a rating")
}

// Each part is followed by all that it feeds. `branch_ends` has the position just past those.
pub type Tree { pub readonly parts: List<Part> = [], branch_ends: List<Size> = [] }
  // A parent comes before its children, so there are no loops.
  claim every id, part in @parts {
    if part.parent is some(parent) { parent < id }
  }
  claim are_branch_ends(@branch_ends, @parts)

spec fn are_branch_ends(ends: [Size], parts: [Part]) -> Bool {
  opaque

  ends.size == parts.size and every head, end in ends {
    head < end <= parts.size and every later in head + 1..parts.size {
      (later < end) == (parts[later].parent is some(parent) and head <= parent < end)
    }
  }
}

pub fn Tree.new() -> Tree { Tree {} }

// Parts have to be added depth first.
pub fn Tree.add(edit self, take part: Part) -> PartId {
  require if part.parent is some(parent) { parent < @parts.size }
  claim @parts == old @parts + [part] and result == (old @parts).size

  id = @parts.size
  if part.parent is some(parent) {
    route = @route(parent)
    proof a_part_feeds_its_branch(self, parent)
    for done, upstream in route {
      invariant every head, end in old @branch_ends {
        if route[..done].has(head) {
          end == id and @branch_ends[head] == id + 1
        } else {
          @branch_ends[head] == end
        }
      }

      if @branch_ends[upstream] != id { panic("parts are added depth first") }
      @branch_ends[upstream] = id + 1
    }
  }

  @branch_ends.push(id + 1)
  @parts.push(part)
  id
}

pub spec fn Tree.has_distinct_names(self) -> Bool {
  every id, part in @parts {
    every other in 0..id { @parts[other].name != part.name }
  }
}

// Whether `part` is `end` or is upstream of it.
pub spec fn Tree.feeds(self, part: Int, end: Int) -> Bool {
  decreases end
  claim if result { 0 <= part <= end < @parts.size }

  if not 0 <= end < @parts.size { return false }
  part == end or (@parts[end].parent is some(parent) and @feeds(part, parent))
}

// Whether current that's drawn at `end` flows through this phase of `part`.
pub spec fn Tree.carries(self, part: Int, phase: Phase, end: Int) -> Bool {
  @feeds(part, end) and @parts[end].phases.has(phase)
}

pub spec fn Tree.is_dimmed(self, end: Int) -> Bool {
  any id, part in @parts { part.is_dimmer and @feeds(id, end) }
}

// Whether one dimmer feeds both of these parts, however far upstream it is.
pub spec fn Tree.are_on_one_dimmer(self, one: Int, other: Int) -> Bool {
  any id, part in @parts { part.is_dimmer and @feeds(id, one) and @feeds(id, other) }
}

// The parts from `end` up to its supply.
pub spec fn Tree.path(self, end: PartId) -> [PartId] {
  decreases end
  claim every part in result { part < @parts.size }

  part = @parts.get(end) else return []
  if part.parent is some(parent) { [end] + @path(parent) } else { [end] }
}

// Lists the parts from `end` up to its supply, each once.
pub fn Tree.route(self, end: PartId) -> List<PartId> {
  require end < @parts.size
  claim result == @path(end)
  claim every part: PartId { result.has(part) == @feeds(part, end) }
  claim every i in 0..result.size {
    every j in 0..i { result[i] < result[j] }
  }

  var route: List<PartId> = [], at = end
  loop {
    invariant every part: PartId { @feeds(part, end) == (route.has(part) or @feeds(part, at)) }

    route.push(at)
    at = @parts[at].parent else return route
  }
}

pub fn Tree.conducts(self, part: PartId, phase: Phase, end: PartId) -> Bool {
  require end < @parts.size
  claim result == @carries(part, phase, end)

  @reaches(part, end) and @parts[end].phases.has(phase)
}

pub fn Tree.reaches(self, part: PartId, end: PartId) -> Bool {
  require end < @parts.size
  claim result == @feeds(part, end)

  proof a_part_feeds_its_branch(self, end)
  part <= end < @branch_ends[part]
}

// Returns whether each part is one of these, or is fed through one.
pub fn Tree.fed_by(self, heads: [PartId]) -> List<Bool> {
  var is_fed = List.filled(@parts.size, false)
  for head in heads {
    for part in head..@branch_ends[head] { is_fed[part] = true }
  }

  is_fed
}

proof fn a_part_feeds_its_branch(tree: Tree, end: PartId) {
  require end < tree.parts.size
  decreases end
  claim tree.branch_ends.size == tree.parts.size
  claim every part in 0..tree.parts.size {
    tree.feeds(part, end) == (part <= end < tree.branch_ends[part])
  }

  if tree.parts[end].parent is some(parent) { a_part_feeds_its_branch(tree, parent) }
}

// Lists the dimmers that `end` is fed through. One dimmer may feed a box of others.
pub fn Tree.dimmers(self, end: PartId) -> List<PartId> {
  require end < @parts.size
  claim every part: PartId {
    result.has(part) == (@feeds(part, end) and @parts[part].is_dimmer)
  }

  claim every other: Int {
    @are_on_one_dimmer(end, other) == any dimmer in result { @feeds(dimmer, other) }
  }

  @route(end).filter(part => @parts[part].is_dimmer)
}
