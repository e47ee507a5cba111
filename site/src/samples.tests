// The puzzles that tests play, with their addresses. These are spelled out here, and not by the
// page's own code, so that a link which someone has kept goes on working.
import ./challenge { Challenge }
import ./rules/calendar { Month }
import ./rules/lucky_dip { Difficulty, Ticket }
import ./rules/solver

pub data Sample { address: Text, given: Challenge }

pub fn of_month(month: Month) -> Sample {
  Sample { address: "/?month={month.name}", given: challenge.of_month(month) }
}

pub fn of_ticket(dip: Difficulty, ticket: Ticket) -> Sample {
  Sample { address: "/?dip={dip.name}&ticket={ticket}", given: challenge.of_ticket(dip, ticket) }
}

pub fn of_query(query: Str) -> Sample {
  given = challenge.of_address(query) catch _ { panic("a sample can be juggled") }
  Sample { address: "/?{query}", given }
}

pub fn january() -> Sample { of_month(:january) }

pub fn december() -> Sample { of_month(:december) }

// With this list, all five of December's things come down on the 11th. No verdict of the year is
// longer.
pub const pile_up = [10, 9, 8, 7, 6]

// January's arrivals, as they are in a made month's address.
pub const three_things = "first=1-ball&first=2-melon&first=3-teapot"

// January's own diary, likewise.
pub const january_diary =
  "diary=5-ball-the+match&diary=10-melon-Sunday+lunch&diary=19-teapot-the+vicar"

// The fullest month that can be made, with the same occasion for each appointment.
pub fn full_december(occasion: Str) -> Sample {
  things = ["1-trumpet", "2-piano", "3-cat", "4-boot", "5-cake", "6-ball"]
  diary = [
    "9-boot", "13-piano", "17-piano", "23-cake", "24-boot", "25-cat", "26-piano", "31-trumpet",
  ]
  params = things.map(each => "first={each}") + diary.map(each => "diary={each}-{occasion}")
  of_query("{params.join("&")}&made=december")
}

pub fn Sample.shortest_list(self) -> List<Int> {
  found = solver.shortest_solution(@given.puzzle) else panic("every puzzle can be won")
  found.heights.map(height => Int(height))
}
