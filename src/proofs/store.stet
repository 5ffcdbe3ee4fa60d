part of store

// No range of keys around a match is skipped.
proof fn is_reached(region: Region, root: Cube, key: Key, object: Object) {
  require root.is_on_grid(), is_well_filed(root, key.0, object), region.touches(object.bounds)
  claim btree.is_always_wanted(key, (first, last) => region.reaches(root, first.0, last.0))

  cubes.same_path(Cube.top(), root, key.0)
}

// What one more leaf adds to the entries of those before it.
proof fn leaf_has(leaves: [page.PageNumber], done: Int, leaf: Page) {
  require 0 <= done < leaves.size
  claim every stored: List<Page>, object: Object {
    if stored.get(leaves[done]) == leaf and is_in_leaf(leaf, node.count(leaf), object) {
      any key: Key, value: List<u8> {
        btree.is_among(stored, leaves, key, value) and is_entry_of(key, value, object)
      }
    }
  }

  claim every stored: List<Page>, key: Key, value: List<u8>, object: Object {
    if stored.get(leaves[done]) == leaf
        and btree.is_among(stored, leaves[..done + 1], key, value)
        and is_entry_of(key, value, object) {
      btree.is_among(stored, leaves[..done], key, value)
        or is_in_leaf(leaf, node.count(leaf), object)
    }
  }
}
