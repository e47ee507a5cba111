// The repeating list of throws that the player writes.
import json { Json }

pub const highest_throw = 14
pub const longest_pattern = 7

// How many days a throw stays up.
pub type Height = Int where 1 <= it <= highest_throw

pub data Pattern { heights: List<Height> } where 1 <= @heights.size <= longest_pattern
Pattern is Json

// Which place in the list a date uses. The 1st of the month uses the first.
pub fn Pattern.place_on(self, date: Int) -> Int { (date - 1).floor_mod(@heights.size) }

pub fn Pattern.height_on(self, date: Int) -> Height {
  claim if date >= 1 { result == @heights[(date - 1) % @heights.size] }

  @heights[@place_on(date)]
}

pub fn Pattern.is_full(self) -> Bool { @heights.size == longest_pattern }

// The edits below do nothing if they'd leave the list empty, too long, or with an impossible throw.

pub fn Pattern.with_height(self, place: Int, height: Int) -> Pattern {
  claim result.heights.size == @heights.size
  claim every i, before in @heights {
    result.heights[i] == if i == place and 1 <= height <= 14 { height } else { before }
  }

  allowed = Height.of(height) else return self
  var heights = @heights
  if 0 <= place < heights.size { heights[place] = allowed }
  Pattern { heights }
}

pub fn Pattern.with_added(self, height: Int) -> Pattern {
  claim if @heights.size < 7 and 1 <= height <= 14 {
    result.heights == @heights + [Height(height)]
  } else {
    result == self
  }

  allowed = Height.of(height) else return self
  if @is_full() { return self }
  Pattern { heights: @heights + [allowed] }
}

pub fn Pattern.without(self, place: Int) -> Pattern {
  claim if @heights.size > 1 and 0 <= place < @heights.size {
    result.heights == @heights[..place] + @heights[place + 1..]
  } else {
    result == self
  }

  if @heights.size == 1 or not (0 <= place < @heights.size) { return self }
  var heights = @heights
  _ = heights.remove(place)
  Pattern { heights }
}
