// A B+ tree in a Pager. Its root stays in one page, however tall it grows.
import ./node { Key, greatest_key, least_key }
import ./page { Kind, Page, PageNumber, damaged_page }
import ./pager { Pager }

pub data Tree { root: PageNumber, leaf_kind: Kind }

// A branch on the way down to a leaf, and which of its children was taken.
data Turn { branch: PageNumber, slot: Int }

pub fn Tree.empty_root(self) -> Page { Page { kind: @leaf_kind } }

// Since each child has to be just below its parent, a damaged tree can't lead around a cycle.
fn Tree.verify(self, number: PageNumber, content: Page, parent_height: u8?) {
  is_in_place = parent_height is none or parent_height == content.height.checked_add(1)
  if not (is_in_place and node.is_well_formed(content, @leaf_kind)) {
    fail damaged_page(number, "doesn't belong in its tree")
  }
}

// Returns the leaf where a key belongs, and the way down to it.
fn Tree.descend(self, edit pages: Pager, key: Key) -> (PageNumber, List<Turn>) {
  var number = @root, path = List<Turn>(), parent_height: u8? = none
  loop {
    next = pages.inspect(number, content => {
      @verify(number, content, parent_height)
      if content.height == 0 { return none }

      slot = node.rank(content, key) - 1
      if slot < 0 {
        fail damaged_page(number, "starts after a key that leads to it")
      }

      parent_height = content.height
      path.push(Turn { branch: number, slot })
      some(node.child(content, slot))
    })

    number = next else return (number, path)
  }
}

pub fn Tree.get(self, edit pages: Pager, key: Key) -> List<u8>? {
  (leaf, _) = @descend(edit pages, key)
  pages.inspect(leaf, content => some(copy node.value(content, try node.find(content, key))))
}

// Adds a record, or replaces the one with that key. Replacing changes only its leaf.
pub fn Tree.put(self, edit pages: Pager, key: Key, value: [u8]) {
  (leaf, path) = @descend(edit pages, key)
  slot = node.put(edit pages.change(leaf), key, value)
  @split_upward(edit pages, leaf, slot, path)
}

// Splits a node if the record that was just put in `new_slot` overfilled it, and then its parent.
fn Tree.split_upward(
  self,
  edit pages: Pager,
  number: PageNumber,
  new_slot: Int,
  take path: List<Turn>,
) {
  edit full = pages.change(number)
  if not node.is_overfull(full) { return }

  // Keys that come in order will never return to the left part, so leave that one fuller.
  total = node.count(full)
  right = node.split_off(edit full, if new_slot == total - 1 { total * 3 / 4 } else { total / 2 })
  separator = node.key(right, 0)
  right_number = pages.allocate(right)
  parent = path.pop()?.branch else @push_root_down(edit pages)
  slot = node.put(edit pages.change(parent), separator, node.number_value(right_number))
  @split_upward(edit pages, parent, slot, path)
}

// Moves the root's records to a new page, which becomes the root's only child. Returns the root.
fn Tree.push_root_down(self, edit pages: Pager) -> PageNumber {
  old_root = pages.peek(@root)
  var new_root = Page { kind: :branch, height: old_root.height + 1 }
  _ = node.put(edit new_root, least_key, node.number_value(pages.allocate(old_root)))
  pages.put(@root, new_root)
  @root
}

// Visits records in order, and skips any page whose range of keys isn't wanted. Both ends of a
// range are included.
pub fn Tree.scan<E>(
  self,
  pages: Pager,
  is_wanted: fn(Key, Key) -> Bool,
  visit: fn(Key, [u8]) fails E,
) {
  @scan_node(pages, @root, none, greatest_key, is_wanted, visit)
}

fn Tree.scan_node<E>(
  self,
  pages: Pager,
  number: PageNumber,
  parent_height: u8?,
  end: Key,
  is_wanted: fn(Key, Key) -> Bool,
  visit: fn(Key, [u8]) fails E,
) {
  content = pages.peek(number)
  @verify(number, content, parent_height)
  count = node.count(content)
  for slot in 0..count {
    start = node.key(content, slot)
    if content.height == 0 {
      visit(start, node.value(content, slot))
      continue
    }

    child_end = if slot + 1 < count { node.key(content, slot + 1) } else { end }
    if is_wanted(start, child_end) {
      @scan_node(pages, node.child(content, slot), content.height, child_end, is_wanted, visit)
    }
  }
}
