import ./bolts
import ./free_block { FreeBlock }
import ./samples { bench, is_close, joint }

// A 45° joint under a vertical face 10 m high frees 50 m3 for each metre, on 10√2 m2.
test "a slab has the safety factor and the bolt that are found by hand" {
  slab = block(joint(45.0, 200.0, water: 12.5), bench(90.0, 190.0), 25.0) else panic("no slab")
  balance = slab.solve(slab.load())
  expect is_close(slab.weight, 1250.0) and balance.sliding == :on_first
  expect is_close(balance.safety_factor(), 0.8 / 3.0.sqrt())

  bolting = bolts.design(FreeBlock(slab), 1.0, 100) else panic("no bolts")
  expect is_close(bolting.force, 1250.0 / 2.0.sqrt() * (3.0.sqrt() / 2.0 - 0.8 / 2.0))
  expect is_close(compass.line(bolting.aim.direction).trend, 20.0)
  expect is_close(compass.line(bolting.aim.direction).plunge, -15.0)
}

test "a joint frees a slab only if it's flatter than the face, and dips within 20° of it" {
  face = bench(70.0, 5.0)
  expect block(joint(40.0, each(345.0, 360.0, 25.0)), face, 25.0) is not none
  expect block(joint(40.0, each(344.0, 26.0, 185.0)), face, 25.0) is none
  expect block(joint(each(0.0, 70.0, 80.0), 5.0), face, 25.0) is none
}

// The face decides where bolts can be drilled from.
test "a slab has its bench's face, even if its joint is turned from that" {
  slab = block(joint(40.0, 200.0), bench(55.0, 190.0), 25.0) else panic("no slab")
  expect is_close(compass.line(slab.face).trend, 190.0)
  expect is_close(compass.line(slab.face).plunge, -35.0)
}
