// A B+ tree in a Pager. Its root stays in one page, however tall it grows.
part proofs/btree

import ./node { Key, greatest_key, least_key }
import ./page { Kind, Page, PageNumber, damaged_page }
import ./pager { Pager, peeks_agree }

pub data Tree { root: PageNumber, leaf_kind: Kind }

// A branch on the way down to a leaf, and which of its children was taken.
data Turn { branch: PageNumber, slot: Int }

pub fn Tree.empty_root(self) -> Page { Page { kind: @leaf_kind } }

// Since each child has to be just below its parent, a damaged tree can't lead around a cycle.
fn Tree.verify(self, number: PageNumber, content: Page, parent_height: u8?) {
  is_in_place = parent_height is none or parent_height == content.height.checked_add(1)
  if not (is_in_place and node.is_well_formed(content, @leaf_kind)) {
    fail damaged_page(number, "doesn't belong in its tree")
  }
}

// Returns the leaf where a key belongs, and the way down to it.
fn Tree.descend(self, edit pages: Pager, key: Key) -> (PageNumber, List<Turn>) {
  var number = @root, path = List<Turn>(), parent_height: u8? = none
  loop {
    next = pages.inspect(number, content => {
      @verify(number, content, parent_height)
      if content.height == 0 { return none }

      slot = node.rank(content, key) - 1
      if slot < 0 {
        fail damaged_page(number, "starts after a key that leads to it")
      }

      parent_height = content.height
      path.push(Turn { branch: number, slot })
      some(node.child(content, slot))
    })

    number = next else return (number, path)
  }
}

pub fn Tree.get(self, edit pages: Pager, key: Key) -> List<u8>? {
  (leaf, _) = @descend(edit pages, key)
  pages.inspect(leaf, content => some(copy node.value(content, try node.find(content, key))))
}

// Adds an entry, or replaces the one with that key. Replacing changes only its leaf.
pub fn Tree.put(self, edit pages: Pager, key: Key, value: [u8]) {
  (leaf, path) = @descend(edit pages, key)
  slot = node.put(edit pages.change(leaf), key, value)
  @split_upward(edit pages, leaf, slot, path)
}

// Splits a node if the entry that was just put in `new_slot` overfilled it, and then its parent.
fn Tree.split_upward(
  self,
  edit pages: Pager,
  number: PageNumber,
  new_slot: Int,
  take path: List<Turn>,
) {
  edit full = pages.change(number)
  if not node.is_overfull(full) { return }

  // Keys that come in order will never return to the left part, so leave that one fuller.
  total = node.count(full)
  right = node.split_off(edit full, if new_slot == total - 1 { total * 3 / 4 } else { total / 2 })
  separator = node.key(right, 0)
  right_number = pages.allocate(right)
  parent = path.pop()?.branch else @push_root_down(edit pages)
  slot = node.put(edit pages.change(parent), separator, node.number_value(right_number))
  @split_upward(edit pages, parent, slot, path)
}

// Moves the root's entries to a new page, which becomes the root's only child. Returns the root.
fn Tree.push_root_down(self, edit pages: Pager) -> PageNumber {
  old_root = pages.peek(@root)
  var new_root = Page { kind: :branch, height: old_root.height + 1 }
  _ = node.put(edit new_root, least_key, node.number_value(pages.allocate(old_root)))
  pages.put(@root, new_root)
  @root
}

// Returns false if there's no entry with that key.
pub fn Tree.remove(self, edit pages: Pager, key: Key) -> Bool {
  (leaf, path) = @descend(edit pages, key)
  slot = pages.inspect(leaf, content => node.find(content, key)) else return false
  node.remove(edit pages.change(leaf), slot)

  var shrunk = leaf
  for turn in reverse path {
    if not pages.inspect(shrunk, node.is_underfull) { return true }
    @share_with_neighbor(edit pages, turn)
    shrunk = turn.branch
  }

  @pull_root_up(edit pages)
  true
}

// Merges a child with its neighbor, or evens the two out if they don't fit in one page.
fn Tree.share_with_neighbor(self, edit pages: Pager, turn: Turn) {
  parent = pages.peek(turn.branch)
  right_slot = max(turn.slot, 1)
  left_number = node.child(parent, right_slot - 1)
  right_number = node.child(parent, right_slot)
  var left = pages.peek(left_number)
  right = pages.peek(right_number)
  @verify(left_number, left, parent.height)
  @verify(right_number, right, parent.height)

  left.body.extend(right.body)
  node.remove(edit pages.change(turn.branch), right_slot)
  if node.is_overfull(left) {
    half = node.split_off(edit left, node.count(left) / 2)
    _ = node.put(edit pages.change(turn.branch), node.key(half, 0), node.number_value(right_number))
    pages.put(right_number, half)
  } else {
    pages.release(right_number)
  }

  pages.put(left_number, left)
}

// If the root has just one child, that child takes its place.
fn Tree.pull_root_up(self, edit pages: Pager) {
  root = pages.peek(@root)
  if root.height == 0 or node.count(root) > 1 { return }

  only_child = node.child(root, 0)
  pages.put(@root, pages.peek(only_child))
  pages.release(only_child)
}

// Whether an entry is anywhere below a node, whatever the keys in the branches say.
pub spec fn is_below(stored: [Page], number: Int, height: Int, key: Key, value: [u8]) -> Bool {
  decreases height

  content = stored.get(number) else return false
  any slot in 0..node.count(content) {
    if height <= 0 {
      node.key_in(content, slot) == key and node.value_in(content, slot) == value
    } else {
      is_below(stored, node.child_in(content, slot), height - 1, key, value)
    }
  }
}

// Whether each entry below a branch lies between the keys on either side of its child.
spec fn is_ordered_below(stored: [Page], number: Int, height: Int) -> Bool {
  decreases height

  if height <= 0 { return true }
  branch = stored.get(number) else return true
  every slot in 0..node.count(branch) {
    is_ordered_below(stored, node.child_in(branch, slot), height - 1)
      and every key: Key, value: List<u8> {
        if is_below(stored, node.child_in(branch, slot), height - 1, key, value) {
          node.key_in(branch, slot) <= key
            and (slot + 1 == node.count(branch) or key < node.key_in(branch, slot + 1))
        }
      }
  }
}

spec fn Tree.height(self, stored: [Page]) -> Int { stored.get(@root)?.height else 0 }

pub spec fn Tree.has(self, stored: [Page], key: Key, value: [u8]) -> Bool {
  is_below(stored, @root, @height(stored), key, value)
}

pub spec fn Tree.is_ordered(self, stored: [Page]) -> Bool {
  is_ordered_below(stored, @root, @height(stored))
}

pub spec fn is_among(stored: [Page], leaves: [PageNumber], key: Key, value: [u8]) -> Bool {
  any leaf in leaves { is_below(stored, leaf, 0, key, value) }
}

pub spec fn is_always_wanted(key: Key, is_wanted: fn(Key, Key) -> Bool) -> Bool {
  every first: Key, last: Key {
    if first <= key <= last {
      if is_wanted(first, last) returns wanted { wanted }
    }
  }
}

// Reads a node that should be this far above the leaves.
fn Tree.node_at(self, pages: Pager, number: PageNumber, height: u8) -> Page {
  content = pages.peek(number)
  if content.height != height { fail damaged_page(number, "doesn't belong in its tree") }
  @verify(number, content, none)
  content
}

pub fn Tree.leaf(self, pages: Pager, number: PageNumber) -> Page { @node_at(pages, number, 0) }

// Lists the leaves in order, and skips any page whose range of keys isn't wanted. Both ends of a
// range are included. Only branches are read.
pub fn Tree.leaves(self, pages: Pager, is_wanted: fn(Key, Key) -> Bool) -> List<PageNumber> {
  // They have only the tree's entries.
  claim every stored: List<Page>, key: Key, value: List<u8> {
    if succeeds and peeks_agree(stored) and is_among(stored, result, key, value) {
      @has(stored, key, value)
    }
  }

  // An entry is only left out if some range around its key isn't wanted.
  claim every stored: List<Page>, key: Key, value: List<u8> {
    if succeeds
        and peeks_agree(stored)
        and @is_ordered(stored)
        and @has(stored, key, value)
        and is_always_wanted(key, is_wanted) {
      is_among(stored, result, key, value)
    }
  }

  @leaves_below(pages, @root, pages.peek(@root).height, greatest_key, is_wanted)
}

fn Tree.leaves_below(
  self,
  pages: Pager,
  number: PageNumber,
  height: u8,
  end: Key,
  is_wanted: fn(Key, Key) -> Bool,
) -> List<PageNumber> {
  claim every stored: List<Page>, key: Key, value: List<u8> {
    if succeeds and peeks_agree(stored) and is_among(stored, result, key, value) {
      is_below(stored, number, height, key, value)
    }
  }

  claim every stored: List<Page>, key: Key, value: List<u8> {
    if succeeds
        and peeks_agree(stored)
        and is_ordered_below(stored, number, height)
        and is_below(stored, number, height, key, value)
        and key <= end
        and is_always_wanted(key, is_wanted) {
      is_among(stored, result, key, value)
    }
  }

  if height == 0 { return [number] }

  branch = @node_at(pages, number, height)
  count = node.count(branch)
  var leaves = List<PageNumber>()
  for slot in 0..count {
    invariant every stored: List<Page>, key: Key, value: List<u8> {
      every done in 0..slot {
        if peeks_agree(stored)
            and is_ordered_below(stored, number, height)
            and is_below(stored, node.child_in(branch, done), height - 1, key, value)
            and key <= end
            and is_always_wanted(key, is_wanted) {
          is_among(stored, leaves, key, value)
        }
      }
    }

    child_end = if slot + 1 < count { node.key(branch, slot + 1) } else { end }
    if is_wanted(node.key(branch, slot), child_end) {
      child = node.child(branch, slot)
      leaves.append(@leaves_below(pages, child, height - 1, child_end, is_wanted))
    }
  }

  leaves
}

// Visits the entries of those leaves, in order.
pub fn Tree.scan<E>(
  self,
  pages: Pager,
  is_wanted: fn(Key, Key) -> Bool,
  visit: fn(Key, [u8]) fails E,
) {
  for number in @leaves(pages, is_wanted) {
    leaf = @leaf(pages, number)
    for slot in 0..node.count(leaf) { visit(node.key(leaf, slot), node.value(leaf, slot)) }
  }
}

// Verifies the tree's order and fullness, and returns the numbers of its pages.
pub fn Tree.check(self, pages: Pager) -> List<PageNumber> {
  claim every stored: List<Page> {
    if succeeds and peeks_agree(stored) { @is_ordered(stored) }
  }

  var numbers = List<PageNumber>()
  @check_node(pages, @root, pages.peek(@root).height, (least_key, greatest_key), edit numbers)
  numbers
}

fn Tree.check_node(
  self,
  pages: Pager,
  number: PageNumber,
  height: u8,
  range: (Key, Key),
  edit numbers: List<PageNumber>,
) {
  claim every stored: List<Page> {
    if succeeds and peeks_agree(stored) { is_ordered_below(stored, number, height) }
  }

  claim every stored: List<Page> {
    if succeeds and peeks_agree(stored) { is_within(stored, number, height, range.0, range.1) }
  }

  content = @node_at(pages, number, height)
  numbers.push(number)
  if number != @root and node.is_underfull(content) { fail damaged_page(number, "is nearly empty") }

  count = node.count(content)
  first = if count > 0 { node.key(content, 0) } else { range.1 }
  starts_well = if height == 0 { first >= range.0 } else { first == range.0 }
  if not starts_well { fail damaged_page(number, "starts with the wrong key") }

  for slot in 0..count {
    invariant every stored: List<Page> {
      if peeks_agree(stored) { stored.get(number) == content }
    }

    invariant range.0 <= key_or_end(content, slot, range.1)
    invariant every done in 0..slot {
      range.0
        <= node.key_in(content, done)
        < key_or_end(content, done + 1, range.1)
        <= key_or_end(content, slot, range.1)
    }

    invariant every stored: List<Page> {
      every done in 0..slot {
        if height > 0 and peeks_agree(stored) {
          is_ordered_below(stored, node.child_in(content, done), height - 1)
            and is_within(
              stored,
              node.child_in(content, done),
              height - 1,
              node.key_in(content, done),
              key_or_end(content, done + 1, range.1),
            )
        }
      }
    }

    start = node.key(content, slot)
    end = if slot + 1 < count { node.key(content, slot + 1) } else { range.1 }
    if start >= end { fail damaged_page(number, "has keys out of order") }
    if height > 0 {
      @check_node(pages, node.child(content, slot), height - 1, (start, end), edit numbers)
    }
  }
}
