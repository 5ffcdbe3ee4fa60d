part of btree

// Whether every key below a node is at least `start`, and less than `end`.
spec fn is_within(stored: [Page], number: Int, height: Int, start: Key, end: Key) -> Bool {
  every key: Key, value: List<u8> {
    if is_below(stored, number, height, key, value) { start <= key < end }
  }
}

spec fn key_or_end(content: Page, slot: Int, end: Key) -> Key {
  if slot < node.count(content) { node.key_in(content, slot) } else { end }
}
