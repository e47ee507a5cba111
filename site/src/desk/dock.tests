// Where the controls and the verdict are in the window.
import test_tabs { BoundingBox, BrowserTab, css, open_blank_tab, wait }
import ../helpers { Silence, as_saved, store, verdict }
import ../speaker { Speaker }

with test_tabs, Speaker = Silence {}

// All five things come down on the 11th, which gives the longest verdict.
fn crowded_december(width: Int, height: Int) -> BrowserTab {
  tab = open_blank_tab()
  tab.resize(width, height)
  store(tab, "drafts", [("december", as_saved([10, 9, 8, 7, 6]))])
  tab.visit("/?month=december")
  tab
}

fn places(tab: BrowserTab) -> List<BoundingBox> { tab.bounding_boxes(css(".controls > *")) }

test "on a phone, the slider and the start button stay still at a double catch" {
  tab = crowded_december(each(320, 360, 390), 740)
  before = places(tab)
  for date in ["10", "11"] {
    tab.type("Day of the month", date)
    wait(1s)
    expect places(tab) == before
  }

  expect verdict(tab)[1]
    == "Down came the trumpet (thrown on the 1st), the piano (thrown on the 2nd), the cat (thrown"
      + " on the 3rd), the boot (thrown on the 4th) and the cake (thrown on the 5th) together."
}
