import test_tabs { css, wait }
import ../helpers { Silence, open_puzzle }
import ../rules/calendar { Month }
import ../samples { full_december, january }
import ../speaker { Speaker }

with test_tabs, Speaker = Silence {}

test "no tags, stamps or captions overlap in the fullest month, or leave the window" {
  set_time_limit(120s)
  width = each(1280, 800, 360)
  occasion = each("abcdefghijklmnopqrst", "W".repeat(20), "🎂".repeat(20))
  tab = open_puzzle(full_december(occasion), width, 800)
  tab.click("Skip to the end")
  wait(1s)
  expect tab.count(css(".stamp")) == 8 and not tab.overflows_horizontally(css("html"))
  expect tab.texts(css(".diary bdi")) == List.filled(8, Text(occasion))

  for selector in [".tag", ".occasion"] {
    boxes = tab.bounding_boxes(css(selector))
    expect boxes.size == 8
    for i, box in boxes {
      expect 0.0 <= box.x and box.x + box.width <= F64(width)
      expect not boxes[..i].any(other => other.overlaps(box))
    }
  }
}

test "the months of the year keep their captions whole" {
  set_time_limit(120s)
  tab = open_puzzle(january(), each(1280, 800, 360), 800)
  for month in Month.all {
    tab.visit("/?month={month.name}")
    for appointment in tab.texts(css(".diary .when")) {
      date = appointment.cut(' ').1 else panic("an entry has a weekday and a date")
      expect not tab.overflows_horizontally(css(".tag[data-date='{date}'] .occasion"))
    }
  }
}
