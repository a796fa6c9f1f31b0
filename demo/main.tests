import system { FakeLog, FakeStdout }

test "the demo prints the spread on each of its three presses" {
  var stdout = FakeStdout.new()
  code = with Console = edit stdout, Log = FakeLog.new() { main() }
  expect code == 0
  expect stdout.out.utf8_lossy().lines() == [
    "camel cashmere  C0 M21 Y45 K28      off by 0.2",
    "blush chiffon   C0 M19 Y11 K2       off by 0.2",
    "navy crepe      C93 M67 Y1 K64      off by 0.0",
    "house red       C0 M100 Y80 K5      off by 0.7",
    "neon orange     C0 M54 Y74 K0       off by 7.4  FLAGGED",
    "black velvet    C86 M76 Y38 K100    off by 6.9  FLAGGED",
    "black satin     C88 M73 Y39 K100    off by 1.2",
    "black velvet and black satin would print alike",
    "",
    "With tints, where 50% of black covers 0.55:",
    "camel cashmere  C0 M20 Y44 K24      off by 0.4",
    "blush chiffon   C0 M17 Y10 K2       off by 0.5",
    "navy crepe      C92 M65 Y1 K60      off by 0.1",
    "house red       C0 M100 Y80 K5      off by 1.0",
    "neon orange     C0 M51 Y72 K0       off by 7.4  FLAGGED",
    "black velvet    C86 M75 Y39 K100    off by 6.7  FLAGGED",
    "black satin     C88 M73 Y39 K100    off by 1.0",
    "black velvet and black satin would print alike",
    "",
    "With tints, on a plate that holds no dot under 5%:",
    "camel cashmere  C0 M20 Y44 K24      off by 0.4",
    "blush chiffon   C0 M19 Y11 K0       off by 1.3",
    "navy crepe      C91 M64 Y0 K61      off by 0.1",
    "house red       C0 M100 Y80 K5      off by 1.0",
    "neon orange     C0 M51 Y72 K0       off by 7.4  FLAGGED",
    "black velvet    C86 M75 Y39 K100    off by 6.7  FLAGGED",
    "black satin     C88 M73 Y39 K100    off by 1.0",
    "black velvet and black satin would print alike",
  ]
}
