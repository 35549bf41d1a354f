// One hospital rule: its list of old codes, and what its author has decided while converting it.
// Each rule has its own decisions, since a blend that suits one rule may not suit another.
import json { Json }
import ./decisions { Decision }

pub data Rule { key id: Int, name: Text = "", list: Text = "", decisions: List<Decision> = [] }
pub Rule is Json

pub fn Rule.title(self) -> Str {
  if @name.is_blank() { "Untitled rule" } else { @name.trim() }
}
