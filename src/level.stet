// The levels, and the limits on a herder's herd. The largest denominator and extra only bind the
// program's own stories.
import ./story { Count }

// No herder starts with fewer animals than this, at any level.
pub const smallest_herd = 6

pub table Level | largest_herd: Int | largest_denominator: Count | largest_extra: Size {
  easy          | 40                | 4                          | 2
  medium        | 60                | 5                          | 3
  hard          | 72                | 6                          | 4
}
