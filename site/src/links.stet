// The page's addresses: the links that lead to each screen, and what each address means.
import url
import ./challenge { Challenge }
import ./rules/address { Refusal }
import ./rules/calendar { Month }
import ./rules/lucky_dip { Difficulty, Ticket }
import ./rules/puzzle { Puzzle }

pub fn to_calendar() -> Href { "/" }

pub fn to_month(month: Month) -> Href { "/?month={month.name}" }

pub fn to_ticket(dip: Difficulty, ticket: Ticket) -> Href { "/?dip={dip.name}&ticket={ticket}" }

pub fn to_maker() -> Href { "/?maker" }

pub fn to_made_month(puzzle: Puzzle) -> Href {
  Href.on_this_site("/?{address.write(puzzle)}") else panic("a query has no odd characters")
}

pub type Destination = puzzle(Challenge) | maker | dead_end(Mistake)

// What's wrong with an address.
pub type Mistake = no_such_page | no_such_month | no_such_ticket | refused(Refusal)

// Where a link leads. If it has parameters of several kinds, the first kind below wins, even when
// that one is damaged. Of two with the same name, a month or a ticket takes the first.
pub fn destination(link: Str, first_unwon: Month) -> Destination {
  query = link.cut('#').0.cut('?').1 else ""
  if address.is_for_made_month(query) {
    :puzzle(challenge.of_address(query) catch refusal { return :dead_end(:refused(refusal)) })
  } else if has(query, "maker") {
    :maker
  } else if has(query, "dip") or has(query, "ticket") {
    :puzzle(lucky_month(query) else return :dead_end(:no_such_ticket))
  } else if has(query, "month") {
    :puzzle(month_of_year(query) else return :dead_end(:no_such_month))
  } else {
    :puzzle(challenge.of_month(first_unwon))
  }
}

fn has(query: Str, name: Str) -> Bool { url.find_param(query, name) is not none }

fn lucky_month(query: Str) -> Challenge? {
  dip = try Difficulty.from_name(try url.find_param(query, "dip"))
  number = try url.find_param(query, "ticket")?.to_int()
  challenge.of_ticket(dip, try Ticket.of(number))
}

fn month_of_year(query: Str) -> Challenge? {
  challenge.of_month(try Month.from_name(try url.find_param(query, "month")))
}
