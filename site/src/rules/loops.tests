// The proofs about closed loops would be empty if nothing met the definition.
import ./shapes { box, closed_loops, cup, dry_world, lines }

fn expect_closed(world: World, inside: [Int], is_closed: Bool) {
  tested claim is_closed_loop(walls_of(world), inside) == is_closed
}

test "a box, a pinched loop, a triangle and an arch on the shell are all closed loops" {
  triangle = lines([(400, 400), (560, 430), (470, 590), (400, 400)])
  arch = lines([(-60, -200), (-60, -330), (60, -330), (60, -200)])
  world = dry_world([each(box(0, -600), shapes.pinched_loop(), triangle, arch)])
  expect closed_loops(world).size == 1
  expect_closed(world, closed_loops(world)[0], true)
}

test "a cup isn't a closed loop, and nor is part of one, or two together" {
  world = dry_world([box(0, -600), box(0, 600)])
  [upper, lower] = closed_loops(world) else panic("there are two boxes")
  expect upper.size == 256
  expect_closed(dry_world([cup(0, -500)]), upper, false)
  expect_closed(world, upper[..255], false)
  expect_closed(world, upper + lower, false)
}
