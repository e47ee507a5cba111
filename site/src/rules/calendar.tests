import time

test "the months agree with the real calendar of 2027" {
  for month in Month.all {
    for date in 1..=month.last_date {
      real = time.Date.of(2027, Int(month) + 1, date) else panic("there's no such date")
      expect Int(month.weekday(date)) + 1 == real.weekday()
    }

    expect time.Date.of(2027, Int(month) + 1, month.last_date + 1) is none
  }
}
