part of cubes

// The way down to a number leads through every cube that spans it.
pub proof fn same_path(above: Cube, cube: Cube, number: Int) {
  require found_below(above, cube.number) == cube, cube.spans(number)
  decreases above.level
  claim above.spans(number) and found_below(above, number) == found_below(cube, number)

  if above.number != cube.number { same_path(above.child_toward(cube.number), cube, number) }
}

proof fn child_is_on_grid(cube: Cube, octant: Octant) {
  require cube.is_on_grid(), cube.level > 0
  claim cube.child(octant).is_on_grid()

  same_path(Cube.top(), cube, cube.child(octant).number)
}
