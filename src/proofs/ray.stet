part of ray

// Rounding the square down loses nothing, since it's only compared with whole numbers.
proof fn compare_squares(direction: Point, gap: Int, step: Int, halves_squared: Int, halves: Int) {
  require gap > 0, step > 0
  require halves_squared * (step * step) <= 4 * gap * dot(direction, direction) * gap,
    4 * gap * dot(direction, direction) * gap < (halves_squared + 1) * (step * step)
  claim takes_at_least(direction, gap, step, halves) == (halves * halves <= halves_squared)
}
