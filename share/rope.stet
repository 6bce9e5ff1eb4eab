// Where the tug of war's rope lies.

// The farthest that the flag can move from the middle, in the drawing's units.
pub const reach = 110

// The flag moves toward the leaders, who are on the left if they're the Odds. Each extra point
// moves it less, so that a lead of one shows clearly and a rout still fits in the picture.
pub fn flag_offset(odds: Size, evens: Size) -> Int {
  claim (result < 0) == (odds > evens) and (result > 0) == (evens > odds)
  claim -reach <= result <= reach

  gap = min((evens - odds).abs(), 1_000)
  distance = reach * gap / (gap + 3)
  if odds > evens { -distance } else { distance }
}

expect flag_offset(4, 4) == 0 and flag_offset(5, 2) == -55 and flag_offset(0, 1) == 27
