// What a handicap is, and the other terms that the whole program shares.
import json { Json }

// The seconds that are added to a boat's time for each hour that she sails, so a faster boat has a
// higher allowance. The range runs from a quarter of the speed of a boat on 0 to four times it.
pub type Allowance = Int where lowest_allowance <= it <= highest_allowance

pub const lowest_allowance = -2700
pub const highest_allowance = 10_800

// The furthest apart that two allowances can be.
pub const widest_gap = highest_allowance - lowest_allowance

// How far an allowance may move in one year, in seconds an hour.
pub type MaxChange = Int where 0 <= it <= widest_gap

// The year in which a season starts.
pub type Season = Int where 1900 <= it <= 9999

pub type Wind = light | strong

pub data Handicap is Json { light: Allowance, strong: Allowance }

pub fn Handicap.in_wind(self, wind: Wind) -> Allowance {
  claim result == if wind is :light { @light } else { @strong }

  match wind {
    :light => @light
    :strong => @strong
  }
}

// A sail number has only one spelling, so that one boat can't be entered as two.
pub type Sail = Text where is_sail_number(it), "must be 1 to 20 capitals, digits or hyphens"

fn is_sail_number(text: Str) -> Bool {
  1 <= text.size <= 20 and text.bytes.all(byte => byte is 'A'..='Z' | '0'..='9' | '-')
}

expect Sail.of("GBR-42") is not none
expect Sail.of("gbr-42") is none
expect Sail.of("") is none
