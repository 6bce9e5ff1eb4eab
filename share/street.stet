// The two sides of the street.

pub table Side | team: Str {
  odd          | "Odds"
  even         | "Evens"
}

pub type HouseNumber = Int where 1 <= it <= 999_999, "Enter a house number from 1 to 999,999."

pub fn side_of(house: HouseNumber) -> Side {
  claim (result is :even) == (house / 2 * 2 == house)

  if house % 2 == 1 { :odd } else { :even }
}

pub fn Side.other(self) -> Side {
  claim result != self

  if self is :odd { :even } else { :odd }
}

expect side_of(1) is :odd and side_of(2) is :even and side_of(1207) is :odd
