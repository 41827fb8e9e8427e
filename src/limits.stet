// Checks a driver against the driving limits.
import ./duty { Duty }
import ./rest

// All in minutes.
pub data Limits { longest_rest: Int }

pub fn check(duty: Duty) -> Limits {
  Limits { longest_rest: rest.find_all(duty).map(rest => rest.counted).max() else 0 }
}
