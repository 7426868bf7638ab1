// Writes the lists of names at the start of a pack (FORMAT.md).

part proofs/name_writer

import ./bit_stream { Number }
import ./captures { Name }
import ./contents { are_names }
import ./pack_reader { name_list }

// Each name has a line feed after it.
pub type NameList { pub readonly text: Text = "", indexes: Map<Text, Number> = Map() }
  claim are_names(@text) and (@text.is_empty() or @text.ends_with("\n"))
  claim @names().size == @indexes.size
  claim every i, entry in @indexes.entry_list() { entry.key == @names()[i] and entry.value == i }

pub spec fn NameList.names(self) -> List<List<u8>> { name_list(@text) }

pub fn NameList.new() -> NameList {
  claim result.names() == []

  NameList {}
}

pub fn NameList.size(self) -> Number { @indexes.size }

// Does nothing if the list has the name already.
pub fn NameList.add(edit self, name: Name) {
  claim @names()
    == if (old @names()).has(name.bytes) { old @names() } else { old @names() + [name.bytes] }

  if @indexes.has(name) { return }
  proof name_is_added(@text, name)
  @indexes[name] = @indexes.size
  @text.add("{name}\n")
}

pub fn NameList.index_of(self, name: Str) -> Number {
  claim @names().get(result) == name.bytes

  @indexes.get(name) else panic("every name was given an index")
}
