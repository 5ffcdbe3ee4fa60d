part of btree

proof fn among_joined(left: [PageNumber], right: [PageNumber]) {
  claim every stored: List<Page>, key: Key, value: List<u8> {
    is_among(stored, left + right, key, value)
      == (is_among(stored, left, key, value) or is_among(stored, right, key, value))
  }
}

proof fn child_is_below(branch: Page, number: Int, height: Int, slot: Int) {
  require height > 0, 0 <= slot < node.count(branch)
  claim every stored: List<Page>, key: Key, value: List<u8> {
    if stored.get(number) == branch
        and is_below(stored, node.child_in(branch, slot), height - 1, key, value) {
      is_below(stored, number, height, key, value)
    }
  }
}

spec fn is_within(stored: [Page], number: Int, height: Int, start: Key, end: Key) -> Bool {
  every key: Key, value: List<u8> {
    if is_below(stored, number, height, key, value) { start <= key < end }
  }
}

spec fn key_or_end(content: Page, slot: Int, end: Key) -> Key {
  if slot < node.count(content) { node.key_in(content, slot) } else { end }
}
