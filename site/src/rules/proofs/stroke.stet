part of stroke

proof fn fits_in_a_square(index: Int, dab: Point, radius: Int) {
  require radius >= 0 and is_under(index, dab, radius)
  claim dab.x - radius <= grid.middle_of(index).x <= dab.x + radius
  claim dab.y - radius <= grid.middle_of(index).y <= dab.y + radius

  (across, down) = (grid.middle_of(index).x - dab.x, grid.middle_of(index).y - dab.y)
  a_leg_is_no_longer(across, down, radius)
  a_leg_is_no_longer(down, across, radius)
}

proof fn a_leg_is_no_longer(leg: Int, other: Int, radius: Int) {
  require radius >= 0 and leg * leg + other * other <= radius * radius
  claim -radius <= leg <= radius
}
