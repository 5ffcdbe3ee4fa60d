part of ray

// Rounding the square down loses nothing, since it's only compared with whole numbers.
proof fn compare_squares(direction: Point, gap: Int, step: Int, halves_squared: Int, halves: Int) {
  require gap > 0, step > 0
  require halves_squared * (step * step) <= 4 * gap * dot(direction, direction) * gap,
    4 * gap * dot(direction, direction) * gap < (halves_squared + 1) * (step * step)
  claim takes_at_least(direction, gap, step, halves) == (halves * halves <= halves_squared)
}

// Seen along an axis, the two sides beside the ray's line test the other two axes' crossings.
proof fn sides_match_crossings(ray: Ray) {
  spec x = ray.direction.x
  spec y = ray.direction.y
  spec z = ray.direction.z
  claim every bounds: Bounds {
    (ray.side(point(0, -z, y)).touches(bounds) and ray.side(point(0, z, -y)).touches(bounds))
      == ray.along_y(bounds).overlaps(ray.along_z(bounds))
  }

  claim every bounds: Bounds {
    (ray.side(point(z, 0, -x)).touches(bounds) and ray.side(point(-z, 0, x)).touches(bounds))
      == ray.along_z(bounds).overlaps(ray.along_x(bounds))
  }

  claim every bounds: Bounds {
    (ray.side(point(-y, x, 0)).touches(bounds) and ray.side(point(y, -x, 0)).touches(bounds))
      == ray.along_x(bounds).overlaps(ray.along_y(bounds))
  }
}
