// The document that a drafter works on and saves.
import json { Json }
import ./clause { Clause }
import ./register { Register }

pub data Treaty is Json { title: Text, clause: Clause, register: Register }

pub fn Treaty.blank() -> Treaty {
  Treaty { title: "Untitled treaty", clause: Clause {}, register: Register() }
}
