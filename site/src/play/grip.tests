import ../picture/layout { point_at }

expect Grip { ring: 1, turned: 0.4 }.twist() is none
expect Grip { ring: 1, turned: 8.2 }.twist() is none
expect Grip { ring: 1, turned: 2.6 }.twist() == Twist { ring: 1, notches: 3 }
expect Grip { ring: 0, turned: -9.1 }.twist() == Twist { ring: 0, notches: 7 }

test "a drag adds up all the way round, and ignores the center" {
  var drag = Drag { pointer: 1, angle: 0.0 }, turned = 0.0
  for angle in 1..=10 { turned += drag.move_to(point_at(F64(angle), 200.0)) }
  expect turned.is_near(10.0, 0.001)
  expect drag.move_to(point_at(5.0, 10.0)) == 0.0
  expect drag.move_to(point_at(1.0, 300.0)).is_near(-1.0, 0.001)
}

test "a hint's arrow runs from where the ring is to where it should be" {
  hint = Twist { ring: 1, notches: 6 }
  expect arrow_for(hint, none) == Arrow { ring: 1, from: 0.0, to: -2.0 }
  expect arrow_for(hint, Grip { ring: 0, turned: 1.0 }) == Arrow { ring: 1, from: 0.0, to: -2.0 }
  expect arrow_for(hint, Grip { ring: 1, turned: 7.0 }) == Arrow { ring: 1, from: -1.0, to: -2.0 }
  expect arrow_for(hint, Grip { ring: 1, turned: -2.2 }) is none
}
