part of region

// A region that misses a cube's loose bounds misses those of every cube below it.
proof fn root_touches_first(region: Region, root: Cube) {
  claim every number: Int {
    if region.touches(found_below(root, number).loose_bounds()) {
      region.touches(root.loose_bounds())
    }
  }
}
