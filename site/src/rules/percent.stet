// Rounds to the nearest, except that 0 and 100 are kept for "none" and "all".
pub fn percent(part: Size, whole: Size) -> Int {
  require part <= whole and whole > 0
  claim (result == 0) == (part == 0) and (result == 100) == (part == whole)

  if part == 0 { return 0 }
  if part == whole { return 100 }
  ((100 * part + whole / 2) / whole).clamp(1, 99)
}

expect [percent(0, 7), percent(1, 400), percent(2, 3), percent(399, 400), percent(7, 7)]
  == [0, 1, 67, 99, 100]
