import test_tabs { css, open_tab }
import ./helpers { Silence }
import ./samples
import ./speaker { Speaker }

// What a link opens, for a player who has won up to March.
fn opens(link: Str) -> Destination { destination(link, :april) }

test "each link is spelled as it always was, and leads where it says" {
  (month, dip, ticket) =
    (each(Month.january, Month.december), each(Difficulty.all), each(0, 99_999))
  for (link, sample) in [
    (to_month(month), samples.of_month(month)),
    (to_ticket(dip, ticket), samples.of_ticket(dip, ticket)),
  ] {
    expect "{link}" == sample.address and opens("{link}") == :puzzle(sample.given)
  }

  made = samples.full_december("tea")
  expect "{to_made_month(made.given.puzzle)}" == made.address
  expect opens(made.address) == :puzzle(made.given)
  expect opens("{to_maker()}") == :maker
  expect opens("{to_calendar()}") == :puzzle(challenge.of_month(:april))
}

test "a damaged parameter still wins over those of a later kind" {
  expect opens("/?month=may&maker&made=may") is :dead_end(:refused(_))
  expect opens("/?month=may&ticket=1") == :dead_end(:no_such_ticket)
  expect opens("/?month=smarch&dip=x&maker") == :maker
}

test "the first of two parameters counts, and strange ones and the fragment don't" {
  may: Destination = :puzzle(challenge.of_month(:may))
  expect opens(each("/?month=may&month=june", "/?x=%zz&m%6fnth=m%61y", "/?month=may#&maker")) == may
  expect opens(each("/?month=&month=may", "/?month=May", "/?month")) == :dead_end(:no_such_month)
  expect opens("/#?maker") == opens("/")
}

test "a ticket is a plain whole number" {
  expect opens("/?dip=gentle&ticket=005") == :puzzle(challenge.of_ticket(:gentle, 5))
  expect opens("/?dip=gentle&ticket={each("+5", "5.0", "1e3", "1,000")}")
    == :dead_end(:no_such_ticket)
}

test "a made month wins over the maker, that over a ticket, and a ticket over a month"
    with test_tabs, Speaker = Silence {} {
  (maker, march) = (
    "month=may&dip=gentle&ticket=0&maker",
    "first=1-ball&first=2-melon&diary=5-ball-lunch&made=march",
  )
  for (query, heading) in [
    ("month=may&dip=tricky&ticket=2027", "A lucky January"),
    (maker, "Make a month"),
    ("{maker}&{march}", "A homemade March"),
    ("{march}#top", "A homemade March"),
  ] {
    tab = open_tab("/?{query}", browser: query)
    expect tab.texts(css("h2")) == [heading]
    expect tab.title() == "{heading} · Thrown Into Next Week"
  }
}

test "the masthead marks the open month or the maker, and nothing in a lucky dip"
    with test_tabs, Speaker = Silence {} {
  marked = css(".masthead [aria-current=page]")
  expect open_tab("/?month=may").texts(marked) == ["May"]
  expect open_tab("/?maker").texts(marked) == ["Make a month"]
  expect open_tab("/?dip=tricky&ticket=2027").count(marked) == 0
}
