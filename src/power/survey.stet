// Says where a circuit may be plugged in, whatever other moves are made.
import ./circuits { Circuit }
import ./connections { is_live_for, marks_sound_parts, sound_parts }
import ./focus { FocusLoads, could_be_focused }
import ./paperwork { Rig }
import ./tree { PartId }
import ./wiring { Wiring }

pub type Survey { is_faultless: List<Bool>, is_in_sound_run: List<Bool>, focus: FocusLoads }

pub spec fn Survey.is_of(self, wiring: Wiring, rig: Rig) -> Bool {
  opaque

  marks_sound_parts(@is_faultless, wiring, rig.tables) and @focus.are_of(wiring, rig)
}

pub fn Survey.new(wiring: Wiring, rig: Rig, sound_runs: [PartId]) -> Survey {
  claim result.is_of(wiring, rig)

  Survey {
    is_faultless: sound_parts(wiring, rig.tables),
    is_in_sound_run: List.filled_by(
      wiring.tree.parts.size,
      part => sound_runs.any(run => wiring.tree.reaches(run, part)),
    ),
    focus: FocusLoads.new(wiring, rig),
  }
}

pub spec fn is_safe_socket(head: Int, outlet: Int, wiring: Wiring, rig: Rig) -> Bool {
  is_live_for(head, outlet, wiring, rig.tables) and could_be_focused(head, outlet, wiring, rig)
}

// A sound run may stay put so that its spare cable can be used, but nothing is taken off it.
pub fn Survey.allows(self, wiring: Wiring, circuit: Circuit, outlet: PartId) -> Bool {
  claim if result { circuit.matches(wiring, outlet) }
  claim every rig: Rig {
    if result and @is_of(wiring, rig) { is_safe_socket(circuit.head, outlet, wiring, rig) }
  }

  not @is_in_sound_run[circuit.draw.at]
    and circuit.suits(wiring, @is_faultless, outlet)
    and @focus.allow(wiring, circuit.head, outlet)
}
