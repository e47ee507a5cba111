// Where things go in the picture.
//
// The month is one long strip, with a column for each date. Column 0 is the eve of the month, where
// the juggler waits. Catches are made at y = 0, so the sky is negative and the calendar positive.
import ../rules/calendar { Date }

pub const day_width = 40.0
pub const ground = 78.0
pub const page_height = 62.0
pub const bottom = 200.0

// `sky` is the height of the highest throw, and `thing_size` the width of a thing in the air.
pub data Layout { columns: Int, sky: F64, thing_size: F64 } where 1 <= columns <= 33

pub const panorama = Layout { columns: 33, sky: 250.0, thing_size: 34.0 }

// These are the `tablet-px`, `phone-px` and `tall` of style.css, and have to change with them.
const tablet_width = 1000
const phone_width = 640
const dock_needs_height = 500

// In a narrow window the strip wraps, as a line of text does, and arcs run on into the next row.
pub fn layout_for(width: Int, height: Int) -> Layout {
  is_phone = width < phone_width
  is_phone_on_its_side = height < dock_needs_height and not is_phone
  if width >= tablet_width or is_phone_on_its_side { return panorama }
  Layout { columns: if is_phone { 11 } else { 17 }, sky: 150.0, thing_size: 25.0 }
}

pub fn Layout.wraps(self) -> Bool { self != panorama }

// The part of the strip that one picture shows.
pub data Row { key first: Int, layout: Layout }

pub fn Layout.rows(self, last_date: Date) -> List<Row> {
  // Each date, and the eve of the month, is in just one row.
  claim every date in 0..=last_date {
    date / @columns < result.size
      and every i, row in result { row.has(date) == (i == date / @columns) }
  }

  List.filled_by(last_date / @columns + 1, i => Row { first: i * @columns, layout: self })
}

pub fn Row.last(self) -> Int { @first + @layout.columns - 1 }

pub fn Row.left(self) -> F64 { F64(@first) * day_width }

pub fn Row.right(self) -> F64 { F64(@last() + 1) * day_width }

pub fn Row.has(self, date: Int) -> Bool { @first <= date <= @last() }

// Whether any of an arc between these dates is in the row.
pub fn Row.crosses(self, from: Int, to: Int) -> Bool {
  claim if from <= to {
    result == any date in from..=to { @has(date) }
  }

  from <= @last() and to >= @first
}

// How far a caption may reach from the middle of its day, in half days.
pub data Room { before: Int, after: Int }

// A caption may go halfway to the next tag, or else to the row's edge. It's centered under its own
// tag, unless that would leave it no wider than the tag.
pub fn Row.caption_room(self, date: Date, tagged: [Date]) -> Room {
  // A caption stays in its row, and on its own side of the line halfway to any other tag there.
  claim result.before <= 2 * (date - @first) + 1 and result.after <= 2 * (@last() - date) + 1
  claim every other in tagged {
    if @has(other) and other < date { result.before <= date - other }
  }

  claim every other in tagged {
    if @has(other) and other > date { result.after <= other - date }
  }

  // It always has the width of its own day.
  claim if @has(date) { result.before >= 1 and result.after >= 1 }

  var before = 2 * (date - @first) + 1, after = 2 * (@last() - date) + 1
  for other in tagged {
    if @first <= other < date { before = min(before, date - other) }
    if date < other <= @last() { after = min(after, other - date) }
  }

  reach = min(before, after)
  if reach == 1 { Room { before, after } } else { Room { before: reach, after: reach } }
}

// The date at some fraction of the row's width and height. A drag may go on into another row.
pub fn Row.date_at(self, across: F64, down: F64) -> Int {
  column = (across * F64(@layout.columns)).floor().to_int_clamped(0, @layout.columns - 1)
  rows_down = if @layout.wraps() { down.floor().to_int_clamped(-3, 3) } else { 0 }
  @first + rows_down * @layout.columns + column
}

// There's room above the highest arc for the thing that rides on it.
fn Row.top(self) -> F64 { -@layout.sky - 18.0 }

pub fn Row.view_box(self) -> Text { "{@left()} {@top()} {@right() - @left()} {bottom - @top()}" }

// How much of the row's height is taken by the pages and their tags.
pub fn Row.calendar_share(self) -> F64 { (bottom - ground) / (bottom - @top()) }

// A time is in days, so 2.5 is halfway from the catch on the 2nd to the catch on the 3rd.
pub fn x_at(time: F64) -> F64 { (time + 0.5) * day_width }

pub fn x_of(date: Int) -> F64 { x_at(F64(date)) }
