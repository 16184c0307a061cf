// Works out which dimmers the crew has to repatch, so that a circuit's channel follows it.
import ./paperwork { Fixture }
import ./tree { PartId, Tree }
import ./wiring { Wiring }

// The channel that a dimmer has to follow after a move. With none, it has to be at full.
pub data Repatch { dimmer: Text, channel: Text? }

// Whether these patches name each dimmer that the fixtures on `head` gain if it's plugged into
// `to`.
pub spec fn covers(patches: [Repatch], head: Int, to: Int, wiring: Wiring) -> Bool {
  every draw in wiring.draws {
    every id, part in wiring.tree.parts {
      if wiring.tree.feeds(head, draw.at) and is_gained(id, head, to, wiring.tree) {
        any patch in patches { patch.dimmer == part.name }
      }
    }
  }
}

// Whether the patch gives such a dimmer the channel of one of those fixtures.
pub spec fn Repatch.is_for(self, head: Int, to: Int, wiring: Wiring, fixtures: [Fixture]) -> Bool {
  (any id, part in wiring.tree.parts {
    part.name == @dimmer and is_gained(id, head, to, wiring.tree)
  })
    and any number, draw in wiring.draws {
      wiring.tree.feeds(head, draw.at)
        and fixtures.get(number) is some(fixture)
        and fixture.channel == @channel
    }
}

pub spec fn is_gained(dimmer: Int, head: Int, to: Int, tree: Tree) -> Bool {
  tree.feeds(dimmer, to) and tree.parts[dimmer].is_dimmer and not tree.feeds(dimmer, head)
}

// The patches that a circuit needs at a new outlet, starting nearest the supply. Only a circuit
// that's dimmed already moves to a dimmer, so any of its fixtures gives the channel of them all.
pub fn needed(wiring: Wiring, fixtures: [Fixture], head: PartId, to: PartId) -> List<Repatch> {
  claim covers(result, head, to, wiring)
  claim every patch in result { patch.is_for(head, to, wiring, fixtures) }

  number = wiring.draws.find_where(draw => wiring.tree.reaches(head, draw.at)) else return []
  gained =
    wiring.tree.dimmers(to).filter(dimmer => not wiring.tree.reaches(dimmer, head)).reversed()
  prove every id in 0..wiring.tree.parts.size {
    if is_gained(id, head, to, wiring.tree) { gained.has(id) }
  }

  gained.map(dimmer => Repatch { dimmer: wiring.name(dimmer), channel: fixtures[number].channel })
}
