// The classes that the sample is balanced over.
import time

// In meters a second. No tide runs this fast, so a higher number is in another unit or is a
// logger's mark for a missing value.
pub type Speed = F64 where 0.0 <= it <= 15.0

// In degrees, clockwise from north.
pub type Bearing = F64 where 0.0 <= it <= 360.0, "must be from 0 to 360"

pub type Strength = slack | weak | moderate | strong | extreme
pub type Direction = flood | ebb
pub type Season = winter | spring | summer | autumn

pub data Conditions { season: Season, direction: Direction, strength: Strength }

pub fn strength_of(speed: Speed) -> Strength {
  if speed < 0.5 { return :slack }
  if speed < 1.5 { return :weak }
  if speed < 2.5 { return :moderate }
  if speed < 3.5 { return :strong }
  :extreme
}

// The tide is flooding if the water heads within a right angle of the flood's bearing.
pub fn direction_of(heading: Bearing, flood: Bearing) -> Direction {
  apart = (heading - flood).abs()
  if min(apart, 360.0 - apart) <= 90.0 { :flood } else { :ebb }
}

pub table season_of(month: time.Month) -> Season {
  3..=5  => :spring
  6..=8  => :summer
  9..=11 => :autumn
  else   => :winter
}

expect strength_of(0.49) == :slack and strength_of(0.5) == :weak and strength_of(1.5) == :moderate
expect strength_of(2.5) == :strong and strength_of(3.49) == :strong and strength_of(3.5) == :extreme
expect direction_of(350.0, 20.0) == :flood and direction_of(20.0, 350.0) == :flood
expect direction_of(110.0, 20.0) == :flood and direction_of(111.0, 20.0) == :ebb
expect season_of(12) == :winter and season_of(2) == :winter and season_of(3) == :spring
expect season_of(8) == :summer and season_of(11) == :autumn
