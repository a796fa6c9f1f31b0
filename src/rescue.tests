import ./samples { lab, press_for }

test "a pure gray isn't searched for" {
  expect color_keeper(press_for(:coated, 100), lab(16.0, 0.0, 0.0), lab(30.0, 0.0, 0.0), 1) is none
}
