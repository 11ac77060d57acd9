part of balance

pub proof fn water_weighs_nothing(a: World, b: World) {
  require has_same_land(a, b)
  claim total_x(a.cells) == total_x(b.cells) and total_y(a.cells) == total_y(b.cells)
}

pub proof fn a_bare_turtle_is_balanced(world: World, angle: Angle) {
  require every cell in world.cells { cell is not :land(_) }
  claim hangs_lowest(world, angle)

  prove total_x(world.cells) == 0 and total_y(world.cells) == 0
}
