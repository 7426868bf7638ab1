part of name_writer

pub proof fn names_are_distinct(list: NameList) { claim list.names().all_distinct(name => name) }

proof fn name_is_added(text: Str, name: Name) {
  spec longer = text.bytes + name.bytes + ['\n']

  require are_names(text), text.is_empty() or text.ends_with("\n")

  claim name_list(longer) == name_list(text) + [name.bytes]
  claim if longer.size <= Size.max_items() { are_names(longer) }

  prove every at, byte in name.bytes { byte != '\n' } by {
    if byte == '\n' { utf8_chars_cut(name, at) }
  }

  if not text.is_empty() {
    before = text.bytes[..text.size - 1]
    parts_join(before, '\n', [])
  }
}
