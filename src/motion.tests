fn is_near(a: Vector, b: Vector) -> Bool { (a - b).length() < 1e-9 }

fn vector(parts: [i8; 3]) -> Vector { vec3(F64(parts[0]), F64(parts[1]), F64(parts[2])) }

fn motion(angles: [i8; 3], shift: [i8; 3]) -> Motion {
  Motion { ..turned(F64(angles[0]), F64(angles[1]), F64(angles[2])), shift: vector(shift) }
}

test "a joint turns about its pivot, and then shifts" {
  quarter = Motion { ..turned(0.0, 0.0, 90.0), shift: vec3(0.0, 0.0, 5.0) }
  moved = quarter.about(vec3(10.0, 0.0, 0.0)).transform_point(vec3(13.0, 0.0, 0.0))
  expect is_near(moved, vec3(10.0, 3.0, 5.0))
}

test "a turn that was rounded doesn't stretch the figure" {
  rounded = Motion { ..still, turn: Rotation { parts: [0.0, 0.0, 0.71, 0.71] } }
  moved = rounded.about(vec3(0.0, 0.0, 0.0)).transform_point(vec3(100.0, 0.0, 0.0))
  expect is_near(moved, vec3(0.0, 100.0, 0.0))
}

test "a folded motion does what the two did" (numbers: [[i8; 3]; 7]) {
  parent = motion(numbers[0], numbers[1])
  child = motion(numbers[2], numbers[3])
  (parent_pivot, child_pivot, point) = (vector(numbers[4]), vector(numbers[5]), vector(numbers[6]))
  folded = fold(parent, parent_pivot, child, child_pivot) else panic("these shifts are short")

  moved_by_child = child.about(child_pivot).transform_point(point)
  expect is_near(
    folded.about(child_pivot).transform_point(point),
    parent.about(parent_pivot).transform_point(moved_by_child),
  )
}

test "a fold that the format can't hold is refused" {
  origin = vec3(0.0, 0.0, 0.0)
  expect fold(shifted(6e8, 0.0, 0.0), origin, shifted(6e8, 0.0, 0.0), origin) is none
}

expect not is_in_range(vec3(0.0, F64.from_bits(0x7ff8_0000_0000_0000), 0.0))
expect not is_in_range(vec3(0.0, 0.0, -F64.infinity()))
expect not is_unit(Rotation { parts: [0.0, 0.0, 0.0, 0.0] })
