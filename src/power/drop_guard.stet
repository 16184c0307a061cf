// Keeps moves from taking a fixture past its limit for voltage drop. Drops are worked out from a
// plan's ceilings, so this too holds whichever of the moves are made.
import ./circuits { Circuit }
import ./loads { PartLoad }
import ./moves { Move }
import ./plan { Plan }
import ./tree { PartId }
import ./units { DropLimit }
import ./voltage_drop { Nanovolts, share_of_voltage, under_loads }
import ./wiring { Wiring }

// Somewhere that a circuit may be plugged in. One that a plan moves has two, since the crew may
// leave it where it is.
data Position { circuit: Size, outlet: PartId }

pub type DropGuard {
  // How much each circuit can afford to lose before its outlet, in each cue.
  allowances: List<List<Nanovolts>>,
  positions: List<Position>,
}

pub fn DropGuard.new(
  wiring: Wiring,
  loads: [PartLoad],
  circuits: [Circuit],
  limit: DropLimit,
) -> DropGuard {
  DropGuard {
    allowances: circuits.map(circuit => allowance(wiring, loads, circuit, limit)),
    positions: List.filled_by(circuits.size, circuit => Position {
      circuit,
      outlet: circuits[circuit].draw.at,
    }),
  }
}

// A fixture that's already past the limit doesn't count, or it could block the cure for an
// overload. One that's past it only outside the checked cues still counts in them, since the
// verdict has passed it there.
fn allowance(
  wiring: Wiring,
  loads: [PartLoad],
  circuit: Circuit,
  limit: DropLimit,
) -> List<Nanovolts> {
  most = share_of_voltage(wiring, circuit.head, limit)
  at_outlet = under_loads(wiring, circuit.draw.at, loads)
  var allowed = List.filled(wiring.cue_count, i128.max_value())
  for fixture in circuit.fixtures {
    drops = under_loads(wiring, fixture, loads)
    is_past = drops.any(drop => drop > most)
    if is_past and drops[wiring.checked.worst_cue(drops)] > most { continue }
    for cue, drop in drops {
      if is_past and not wiring.checked.has(cue) { continue }
      allowed[cue] = min(allowed[cue], at_outlet[cue] + most - drop)
    }
  }

  allowed
}

// Whether the move can join the plan. Asking changes only the order in which circuits are checked.
pub fn DropGuard.allows(edit self, wiring: Wiring, plan: Plan, move: Move) -> Bool {
  if arrivals(move).any(position => @sags(position, wiring, plan, move)) { return false }
  tight = @positions.find_where(position => @sags(position, wiring, plan, move)) else return true

  // A circuit that rules out one move tends to rule out many, so it's asked first next time.
  @positions.insert(0, @positions.remove(tight))
  false
}

// Watches the new positions of a move's circuits too, once it has joined the plan.
pub fn DropGuard.watch(edit self, move: Move) { @positions.append(arrivals(move)) }

fn arrivals(move: Move) -> List<Position> {
  var positions: List<Position> = [Position { circuit: move.circuit, outlet: move.to }]
  if move.partner is some(circuit) { positions.push(Position { circuit, outlet: move.from }) }
  positions
}

fn DropGuard.sags(self, position: Position, wiring: Wiring, plan: Plan, move: Move) -> Bool {
  drops = voltage_drop.in_each_cue(
    wiring,
    position.outlet,
    (part, phase) => plan.ceiling_with(move, part, phase),
  )
  for cue, allowed in @allowances[position.circuit] {
    if drops[cue] > allowed { return true }
  }

  false
}
