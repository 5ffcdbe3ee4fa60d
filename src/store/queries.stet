// Finding the objects in a region or along a ray.
part of store

// Whether any leaf of the octree has this object.
spec fn is_stored(stored: [Page], object: Object) -> Bool {
  any key: Key, value: List<u8> {
    octree.has(stored, key, value) and is_entry_of(key, value, object)
  }
}

// Returns the objects whose boxes touch the region, in order of id.
pub fn Store.find(self, region: Region) -> List<Object> {
  // In a sound store, these are just the objects that testing every box would find.
  claim every stored: List<Page>, object: Object {
    if succeeds and peeks_agree(stored) and is_sound(stored, @root) {
      result.has(object) == (is_stored(stored, object) and region.touches(object.bounds))
    }
  }

  claim if succeeds {
    every at in 1..result.size { result[at - 1].id < result[at].id }
  }

  root = @root else return []
  leaves = octree.leaves(@pages, (first, last) => region.reaches(root, first.0, last.0))
  prove every stored: List<Page>, key: Key, value: List<u8>, object: Object {
    if peeks_agree(stored)
        and is_sound(stored, @root)
        and octree.has(stored, key, value)
        and is_entry_of(key, value, object)
        and region.touches(object.bounds) {
      btree.is_among(stored, leaves, key, value)
    }
  } by {
    is_reached(region, root, key, object)
  }

  var found = List<Object>()
  for done, number in leaves {
    invariant every stored: List<Page>, object: Object {
      if peeks_agree(stored) and found.has(object) {
        is_stored(stored, object) and region.touches(object.bounds)
      }
    }

    invariant every stored: List<Page>, key: Key, value: List<u8>, object: Object {
      if peeks_agree(stored)
          and btree.is_among(stored, leaves[..done], key, value)
          and is_entry_of(key, value, object)
          and region.touches(object.bounds) {
        found.has(object)
      }
    }

    leaf = octree.leaf(@pages, number)
    proof leaf_has(leaves, done, leaf)
    found.append(matches_in(leaf, region))
  }

  found.sort_by(object => object.id)

  // An older copy of a leaf can still have an object that has since been re-filed.
  for at in 1..found.size {
    if found[at - 1].id == found[at].id { fail damaged_object(found[at].id, "is filed twice") }
  }

  found
}

fn matches_in(leaf: Page, region: Region) -> List<Object> {
  claim every object: Object {
    if succeeds {
      result.has(object)
        == (is_in_leaf(leaf, node.count(leaf), object) and region.touches(object.bounds))
    }
  }

  var found = List<Object>()
  for slot in 0..node.count(leaf) {
    invariant every other: Object {
      found.has(other) == (is_in_leaf(leaf, slot, other) and region.touches(other.bounds))
    }

    object = decode_object(node.key(leaf, slot), node.value(leaf, slot))
    if region.touches(object.bounds) { found.push(object) }
  }

  found
}

spec fn is_in_leaf(leaf: Page, count: Int, object: Object) -> Bool {
  any slot in 0..count {
    is_entry_of(node.key_in(leaf, slot), node.value_in(leaf, slot), object)
  }
}

pub fn Store.all(self) -> List<Object> {
  claim every stored: List<Page>, object: Object {
    if succeeds and peeks_agree(stored) and is_sound(stored, @root) {
      result.has(object) == is_stored(stored, object)
    }
  }

  claim if succeeds {
    every at in 1..result.size { result[at - 1].id < result[at].id }
  }

  @find(Region { sides: [] })
}

pub data Hit { distance: Int, object: Object }

spec fn may_precede(first: Hit, second: Hit) -> Bool {
  first.distance < second.distance
    or (first.distance == second.distance and first.object.id < second.object.id)
}

// Returns the objects along a ray, nearest first, and in order of id where they're equally near.
pub fn Store.cast(self, ray: Ray) -> List<Hit> {
  claim every stored: List<Page>, object: Object {
    if succeeds and peeks_agree(stored) and is_sound(stored, @root) {
      result.any(hit => hit.object == object)
        == (is_stored(stored, object) and ray.meets(object.bounds))
    }
  }

  claim if succeeds {
    every hit in result { hit.distance == ray.distance_to(hit.object.bounds) }
  }

  claim if succeeds {
    every at in 1..result.size { may_precede(result[at - 1], result[at]) }
  }

  var hits =
    @find(ray.region()).map(object => Hit { distance: ray.distance_to(object.bounds), object })
  hits.sort_by_int(hit => hit.distance)
  hits
}
