// The game's modes and the regions of the world. Each region has players and a server.

// A moment, counted from the midnight that begins launch day, or a length of time.
pub type Seconds = Int

pub const minute = 60
pub const hour = 60 * minute
pub const day = 24 * hour

// A mode is known by its place in the game's list, and the game's Design has its name and its size.
pub type Mode = first | second | third | fourth | fifth | sixth

pub const most_modes = 6

// No game may have larger teams.
pub const largest_team = 6

// The console's clock is the studio's, which is in US East.
pub table Region | label: Str  | hours_ahead: Int {
  us_west        | "US West"   | -3
  us_east        | "US East"   | 0
  brazil         | "Brazil"    | 2
  europe         | "Europe"    | 6
  asia           | "Asia"      | 14
  australia      | "Australia" | 16
}

pub const region_count = 6

pub fn Region.time_of_day(self, now: Seconds) -> Seconds {
  (now + @hours_ahead * hour).floor_mod(day)
}

expect Mode.all.size == most_modes and Region.all.size == region_count
expect Region.us_west.time_of_day(1 * hour) == 22 * hour
expect Region.australia.time_of_day(23 * hour) == 15 * hour
