// Says where a circuit may be plugged in, whatever the cues and the other moves are.
import ./circuits { Circuit }
import ./connections { is_live_for, marks_sound_parts, sound_parts }
import ./focus { FocusLoads, could_be_focused }
import ./paperwork { Rig }
import ./tree { PartId }
import ./wiring { Wiring }

pub type Survey { is_sound: List<Bool>, focus: FocusLoads }

pub spec fn Survey.is_of(self, wiring: Wiring, rig: Rig) -> Bool {
  opaque

  marks_sound_parts(@is_sound, wiring, rig.tables) and @focus.are_of(wiring, rig)
}

pub fn Survey.new(wiring: Wiring, rig: Rig) -> Survey {
  claim result.is_of(wiring, rig)

  Survey { is_sound: sound_parts(wiring, rig.tables), focus: FocusLoads.new(wiring, rig) }
}

pub spec fn is_safe_socket(head: Int, outlet: Int, wiring: Wiring, rig: Rig) -> Bool {
  is_live_for(head, outlet, wiring, rig.tables) and could_be_focused(head, outlet, wiring, rig)
}

pub fn Survey.allows(self, wiring: Wiring, circuit: Circuit, outlet: PartId) -> Bool {
  claim if result { circuit.matches(wiring, outlet) }
  claim every rig: Rig {
    if result and @is_of(wiring, rig) { is_safe_socket(circuit.head, outlet, wiring, rig) }
  }

  circuit.suits(wiring, @is_sound, outlet) and @focus.allow(wiring, circuit.head, outlet)
}
