// Sorts the parts so that each is followed by all that it feeds, and refuses a name that's repeated
// or a feed that's unknown.
import ./inventory { Item }
import ./mistake { Mistake, Problem }

pub spec fn are_named_apart(items: [Item]) -> Bool {
  every i in 0..items.size {
    every j in 0..i { items[i].name != items[j].name }
  }
}

spec fn have_real_sources(items: [Item]) -> Bool {
  every item in items {
    every source in items {
      if item.source is :part(name, _) and name == source.name {
        source.hardware.can_feed(item.hardware)
      }
    }
  }
}

// Returns the positions of the items that a supply reaches, depth first.
pub fn supply_first_order(items: [Item]) -> List<Size> {
  claim if succeeds { have_real_sources(items) }
  claim if succeeds {
    are_named_apart(items)
      and are_distinct(result)
      and every position in result { position < items.size }
  }

  depth_first(find_sources(items))
}

spec fn are_distinct(positions: [Size]) -> Bool {
  every i in 0..positions.size {
    every j in 0..i { positions[i] != positions[j] }
  }
}

fn depth_first(sources: [Size?]) -> List<Size> {
  claim are_distinct(result) and every position in result { position < sources.size }

  var fed_by = List.filled(sources.size, List<Size>()), waiting = List<Size>()
  for position, source in reverse sources {
    invariant are_distinct(waiting)
      and every each in waiting { position <= each < sources.size and sources[each] is none }
    invariant every parent, fed in fed_by {
      are_distinct(fed)
        and every each in fed { position <= each < sources.size and sources[each] == parent }
    }

    if source is some(parent) { fed_by[parent].push(position) } else { waiting.push(position) }
  }

  var order = List<Size>()
  while waiting.pop() is some(position) {
    invariant are_distinct(order) and are_distinct(waiting)
    invariant every each in waiting { not order.has(each) }
    invariant every each in waiting {
      each < sources.size and if sources[each] is some(parent) { order.has(parent) }
    }

    invariant every each in order {
      each < sources.size and if sources[each] is some(parent) { order.has(parent) }
    }

    order.push(position)
    waiting.extend(fed_by[position])
  }

  order
}

// Returns the position of each item's source, or none for a supply.
fn find_sources(items: [Item]) -> List<Size?> {
  claim if succeeds {
    are_named_apart(items) and have_real_sources(items) and result.size == items.size
  }

  var positions = Map<Text, Size>()
  for position, item in items {
    invariant every done in 0..position { positions.get(items[done].name) == done }

    if positions.has(item.name) { fail mistake_in(item, :repeated_name) }
    positions[item.name] = position
  }

  items.map(item => find_source(item, items, positions))
}

fn find_source(item: Item, items: [Item], positions: Map<Text, Size>) -> Size? {
  claim if succeeds and item.source is :part(name, _) {
    positions.get(name) is some(source)
      and source < items.size
      and items[source].hardware.can_feed(item.hardware)
  }

  :part(name, _) = item.source else return none
  source = positions.get(name) else fail mistake_in(item, :unknown_source(name))
  if not items[source].hardware.can_feed(item.hardware) {
    fail mistake_in(item, :source_has_no_sockets(name))
  }

  source
}

fn mistake_in(item: Item, take problem: Problem) -> Mistake { Mistake { item: item.name, problem } }
