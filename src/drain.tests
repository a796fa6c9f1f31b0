import ./samples { lab }

fn of_hue(l: F64, chroma: F64, degrees: F64) -> Lab {
  lab(l, chroma * degrees.to_radians().cos(), chroma * degrees.to_radians().sin())
}

test "a pale recipe is drained only if it has lost a colorful hue, and the other is closer" {
  (chroma, pale_hue, other_l, other_hue, expected) = each(
    (60.0, 5.1, 50.0, 10.0, true),
    (60.0, 4.9, 50.0, 4.9, false),
    (60.0, 5.1, 50.0, 10.2, false),
    (60.0, 5.1, 80.0, 5.1, false),
    (10.1, 20.0, 50.0, 20.0, true),
    (9.9, 20.0, 50.0, 20.0, false),
    (20.0, 170.0, 50.0, 44.0, true),
    (20.0, 170.0, 50.0, 46.0, false),
  )
  (pale, other) = (of_hue(55.0, 2.0, pale_hue), of_hue(other_l, chroma / 2.0, other_hue))
  expect is_drained(of_hue(50.0, chroma, 0.0), pale, other) == expected
}
