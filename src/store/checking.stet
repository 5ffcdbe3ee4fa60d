// Verifying a whole store, and its history.
part of store

// Whether the octree is in order, and each object is under the root and inside its cube.
spec fn is_sound(stored: [Page], root: Cube?) -> Bool {
  octree.is_ordered(stored) and every key: Key, value: List<u8>, object: Object {
    if octree.has(stored, key, value) and is_entry_of(key, value, object) {
      is_well_filed(root, key.0, object)
    }
  }
}

spec fn is_well_filed(root: Cube?, number: Int, object: Object) -> Bool {
  root is some(top)
    and top.spans(number)
    and cubes.found_below(Cube.top(), number).holds(object.bounds)
}

pub data Census { objects: Int, cubes: Int, pages: Int, free_pages: Int, root: Cube? }

// Reads the whole store, and fails if any rule about its contents is broken.
pub fn Store.check(self) -> Census {
  claim every stored: List<Page> {
    if succeeds and peeks_agree(stored) { is_sound(stored, @root) }
  }

  used = octree.check(@pages) + index.check(@pages) + [summary_page]
  @pages.check_usage(used)

  var filings = List<(Int, Int)>(), occupied = 0, last_cube = -1
  leaves = octree.leaves(@pages, (_, _) => true)
  for done, number in leaves {
    invariant every stored: List<Page>, key: Key, value: List<u8>, object: Object {
      if peeks_agree(stored)
          and btree.is_among(stored, leaves[..done], key, value)
          and is_entry_of(key, value, object) {
        is_well_filed(@root, key.0, object)
      }
    }

    leaf = octree.leaf(@pages, number)
    prove every stored: List<Page> {
      if peeks_agree(stored) { stored.get(number) == leaf }
    }

    @check_filing(leaf)
    for slot in 0..node.count(leaf) {
      (cube_number, id) = node.key(leaf, slot)
      if cube_number != last_cube { occupied += 1 }
      last_cube = cube_number
      filings.push((id, cube_number))
    }
  }

  var entries = List<(Int, Int)>()
  index.scan(
    @pages,
    (_, _) => true,
    (key, value) => entries.push((key.0, node.number_at(value, 0))),
  )
  filings.sort()
  if entries != filings {
    fail Damaged { problem: "the index disagrees with the octree" }
  }

  pages = @pages.page_count()
  Census {
    objects: filings.size,
    cubes: occupied,
    pages,
    free_pages: pages - 1 - used.size,
    root: @root,
  }
}

fn Store.check_filing(self, leaf: Page) {
  claim every object: Object {
    every slot in 0..node.count(leaf) {
      if succeeds and is_entry_of(node.key_in(leaf, slot), node.value_in(leaf, slot), object) {
        is_well_filed(@root, node.key_in(leaf, slot).0, object)
      }
    }
  }

  for slot in 0..node.count(leaf) {
    key = node.key(leaf, slot)
    object = decode_object(key, node.value(leaf, slot))
    cube = decode_cube(object.id, key.0)
    if not cube.holds(object.bounds) { fail damaged_object(object.id, "sticks out of its cube") }
    if not (@root is some(root) and root.spans(cube.number)) {
      fail damaged_object(object.id, "is outside the root")
    }
  }
}

// Fails unless every done step could be undone, and every undone step redone.
pub fn Store.check_history(self) {
  history = @history()

  // The first damage that's found gets the advice. So the done steps come first, and the newest of
  // them first, since forgetting through that one drops the older ones and keeps the later ones.
  for direction in [Direction.undo, :redo] {
    trip = history.longest_trip(direction) else return
    if not trip.steps.is_empty() { @check_start_of(@net_effect(trip)) }
  }
}

// The steps often cover the whole map, and then a scan is far quicker than a lookup for each.
fn Store.check_start_of(self, take net: NetEffect) {
  octree.scan(
    @pages,
    (_, _) => true,
    (key, value) => {
      object = decode_object(key, value)
      if net.swap_remove(object.id) is some(change) and change.before != object.bounds {
        fail DamagedHistory.mismatch(object.id)
      }
    },
  )

  for absent_id, change in net {
    if change.before is not none { fail DamagedHistory.mismatch(absent_id) }
  }
}
