// A page of a B+ tree, whose body is a sorted run of entries of one size. Each entry is a key and
// a value. In a branch, the value is a child's page number and the key is the least that the child
// may hold. That goes for the first child too, so branches split and merge just as leaves do.
import ./page { Kind, Page, PageNumber, max_body_size }

pub type Key = (Int, Int)

pub const least_key: Key = (Int.min_value(), Int.min_value())
pub const greatest_key: Key = (Int.max_value(), Int.max_value())

const key_size = 16

// An object's value is its box, and the other kinds hold one number.
fn entry_size(node: Page) -> Int {
  key_size + if node.kind == :objects { 48 } else { 8 }
}

pub fn count(node: Page) -> Int { node.body.size / entry_size(node) }

pub fn is_overfull(node: Page) -> Bool { node.body.size > max_body_size }

// Only a root may stay less than a quarter full.
pub fn is_underfull(node: Page) -> Bool { count(node) < max_body_size / entry_size(node) / 4 }

pub fn is_well_formed(node: Page, leaf_kind: Kind) -> Bool {
  has_right_kind = if node.height == 0 {
    node.kind == leaf_kind
  } else {
    node.kind == :branch and count(node) >= 2
  }

  has_right_kind and node.body.size % entry_size(node) == 0
}

pub fn number_value(number: Int) -> [u8; 8] { u64.wrap(number).le_bytes() }

pub fn number_at(bytes: [u8], at: Int) -> Int {
  require 0 <= at <= bytes.size - 8
  claim never panics

  Int.wrap(bytes.load_le64(at))
}

// These are what claims call, since they have an answer for any slot.
pub spec fn key_in(node: Page, slot: Int) -> Key {
  opaque

  at = slot * entry_size(node)
  (number_in(node.body, at), number_in(node.body, at + 8))
}

pub spec fn value_in(node: Page, slot: Int) -> [u8] {
  opaque

  start = slot * entry_size(node)
  end = start + entry_size(node)
  if 0 <= start and end <= node.body.size { node.body[start + key_size..end] } else { [] }
}

pub spec fn child_in(branch: Page, slot: Int) -> Int {
  opaque

  number_in(value_in(branch, slot), 0)
}

spec fn number_in(bytes: [u8], at: Int) -> Int {
  if 0 <= at <= bytes.size - 8 { number_at(bytes, at) } else { 0 }
}

pub fn key(node: Page, slot: Int) -> Key {
  claim result == key_in(node, slot)

  at = slot * entry_size(node)
  (number_at(node.body, at), number_at(node.body, at + 8))
}

pub fn value(node: Page, slot: Int) -> [u8] {
  claim result == value_in(node, slot)

  node.body[slot * entry_size(node) + key_size..(slot + 1) * entry_size(node)]
}

pub fn child(branch: Page, slot: Int) -> PageNumber {
  claim if succeeds { result == child_in(branch, slot) }

  PageNumber.of(number_at(value(branch, slot), 0))
    else fail page.Damaged { problem: "a branch has an impossible page number" }
}

// Returns how many of the node's keys are at most `wanted`.
pub fn rank(node: Page, wanted: Key) -> Int {
  var low = 0, high = count(node)
  while low < high {
    middle = (low + high) / 2
    if key(node, middle) <= wanted { low = middle + 1 } else { high = middle }
  }

  low
}

pub fn find(node: Page, wanted: Key) -> Int? {
  slot = rank(node, wanted) - 1
  if slot >= 0 and key(node, slot) == wanted { slot } else { none }
}

// Adds an entry, or replaces the one with that key. Returns its slot.
pub fn put(edit node: Page, new_key: Key, new_value: [u8]) -> Int {
  entry = concat([number_value(new_key.0), number_value(new_key.1), new_value])
  existing = find(node, new_key)
  slot = existing else rank(node, new_key)
  at = slot * entry_size(node)
  node.body.replace_range(at, if existing is none { at } else { at + entry.size }, entry)
  slot
}

pub fn remove(edit node: Page, slot: Int) {
  at = slot * entry_size(node)
  node.body.remove_range(at, at + entry_size(node))
}

// Moves the entries from `slot` on to a new node.
pub fn split_off(edit node: Page, slot: Int) -> Page {
  at = slot * entry_size(node)
  Page { kind: node.kind, height: node.height, body: node.body.split_off(at) }
}
