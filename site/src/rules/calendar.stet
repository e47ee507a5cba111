// The months of 2027, which is the year that the juggler works.
import json { Json }

pub table Weekday | title: Str  | short: Str {
  monday          | "Monday"    | "Mon"
  tuesday         | "Tuesday"   | "Tue"
  wednesday       | "Wednesday" | "Wed"
  thursday        | "Thursday"  | "Thu"
  friday          | "Friday"    | "Fri"
  saturday        | "Saturday"  | "Sat"
  sunday          | "Sunday"    | "Sun"
}

// A day of a month.
pub type Date = Int where 1 <= it <= 31

pub table Month | title: Str  | last_date: Date | first_weekday: Weekday {
  january       | "January"   | 31              | :friday
  february      | "February"  | 28              | :monday
  march         | "March"     | 31              | :monday
  april         | "April"     | 30              | :thursday
  may           | "May"       | 31              | :saturday
  june          | "June"      | 30              | :tuesday
  july          | "July"      | 31              | :thursday
  august        | "August"    | 31              | :sunday
  september     | "September" | 30              | :wednesday
  october       | "October"   | 31              | :friday
  november      | "November"  | 30              | :monday
  december      | "December"  | 31              | :wednesday
}

Month is Json

pub fn Month.weekday(self, date: Int) -> Weekday {
  Weekday.all[(Int(@first_weekday) + date - 1).floor_mod(7)]
}
