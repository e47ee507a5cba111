// The repeating list of throws that the player writes.

pub const highest_throw = 14
pub const longest_pattern = 7

// How many days a throw stays up.
pub type Height = Int where 1 <= it <= highest_throw

pub data Pattern { heights: List<Height> } where 1 <= @heights.size <= longest_pattern

// Which place in the list a date uses. The 1st of the month uses the first.
pub fn Pattern.place_on(self, date: Int) -> Int { (date - 1).floor_mod(@heights.size) }

pub fn Pattern.height_on(self, date: Int) -> Height { @heights[@place_on(date)] }
