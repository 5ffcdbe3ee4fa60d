// Putting objects in their cubes and taking them out. Nothing here commits.
part of store

// Each tree gets its entries in its own order, which leaves its pages fuller.
fn Store.insert(edit self, objects: [Object]) {
  var homes = List<Filed>()
  for object in in_id_order(objects) {
    invariant every home in homes {
      home.cube.is_on_grid() and home.cube.holds(home.object.bounds)
    }

    if index.get(edit @pages, index_key(object.id)) is not none { fail Refusal.taken(object.id) }

    cube = cubes.home_of(object.bounds)
    @set_cube_of(object.id, cube)
    homes.push(Filed { cube, object })
  }

  homes.sort_by_int(home => home.cube.number)
  for home in homes { @file(home.cube, home.object) }
}

// Returns whether the object had to be re-filed.
fn Store.move(edit self, filed: Filed, bounds: MapBounds) -> Bool {
  proved require filed.cube.is_on_grid()
  claim if succeeds { result == not filed.cube.holds(bounds) }
  claim if filed.cube.holds(bounds) { Tree.remove never called and Store.set_cube_of never called }
  claim before Store.file(_, cube, _) { cube == filed.cube or not filed.cube.holds(bounds) }

  // The new box is filed. If that's in another cube, the old box goes and the index is told.
  claim if succeeds {
    any Store.file(_, cube, object) returned _ {
      object == Object { id: filed.object.id, bounds }
        and (cube == filed.cube or Store.set_cube_of(_, object.id, cube) returned _)
    }
  }

  claim if succeeds and result {
    Tree.remove(octree, _, octree_key(filed.cube, filed.object.id)) returned true
  }

  id = filed.object.id
  home = cubes.home_after_move(filed.cube, bounds)
  is_refiled = home != filed.cube
  if is_refiled {
    @erase(octree, octree_key(filed.cube, id))
    @set_cube_of(id, home)
  }

  @file(home, Object { id, bounds })
  is_refiled
}

fn Store.delete(edit self, filed: Filed) {
  @erase(octree, octree_key(filed.cube, filed.object.id))
  @erase(index, index_key(filed.object.id))
}

// Every box is written through here.
fn Store.file(edit self, cube: Cube, object: Object) {
  proved require cube.is_on_grid() and cube.holds(object.bounds)
  claim if succeeds { Tree.put returned _ }
  claim before Tree.put(tree, _, key, value) {
    tree == octree and key.0 == cube.number and is_entry_of(key, value, object)
  }

  claim if succeeds { @root is some(root) and root.spans(cube.number) }

  // The root never lets go of a cube, whose objects no query would find again.
  claim every number: Int {
    if old @root is some(former) and former.spans(number) {
      @root is some(root) and root.spans(number)
    }
  }

  octree.put(edit @pages, octree_key(cube, object.id), encode_bounds(object.bounds))
  grown = cubes.grown_root(@root else cube, cube)
  if @root != grown {
    @root = grown
    @pages.put(summary_page, Summary { root: grown.number }.page())
  }
}

fn Store.set_cube_of(edit self, id: Id, cube: Cube) {
  claim before Tree.put(tree, _, _, _) { tree == index }

  index.put(edit @pages, index_key(id), node.number_value(cube.number))
}

fn Store.erase(edit self, tree: Tree, key: Key) {
  if not tree.remove(edit @pages, key) { panic("the entry was just located") }
}
