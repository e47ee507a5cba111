// The twelve months that were written by hand, which get harder as the year goes on.
import ./calendar { Date, Month }
import ./puzzle { Appointment, Arrival, ArrivalDate, Puzzle, Thing }

pub table introduction(month: Month) -> Str {
  :january   => "A throw of 3 stays up for three days. You throw the red ball on the 1st, and the match is on the 5th…"
  :february  => "A throw of 1 is hardly a throw at all. It's back in your hand tomorrow."
  :march     => "Not everything has to get there in one throw."
  :april     => "The melon is a day late, so something else has to come down on the 3rd."
  :may       => "Four things now, and one of them is a piano."
  :june      => "Throw a 7, and it comes down on the same day next week."
  :july      => "Back to three things, but the list is longer."
  :august    => "Everyone's on holiday. Try not to drop the cat."
  :september => "Five things, and term has begun. Some of them will be gone for a while."
  :october   => "The diary is empty until the 16th. By then, it's too late to start aiming."
  :november  => "Nothing is needed twice. That doesn't make it easier."
  :december  => "The grand finale. Everything, all at once, and on time."
}

pub fn puzzle_for(month: Month) -> Puzzle {
  claim result.month == month

  Puzzle {
    month,
    arrivals: arrivals(month).map(((date, thing)) => Arrival { thing, date }),
    appointments: diary(month)
      .map(((date, thing, occasion)) => Appointment { date, thing, occasion }),
  }
}

table arrivals(month: Month) -> List<(ArrivalDate, Thing)> {
  :january   => [(1, :ball), (2, :melon), (3, :teapot)]
  :february  => [(1, :cake), (2, :boot), (3, :trumpet)]
  :march     => [(1, :umbrella), (2, :ball), (3, :cake)]
  :april     => [(1, :umbrella), (2, :cat), (4, :melon)]
  :may       => [(1, :trumpet), (2, :ball), (3, :piano), (4, :teapot)]
  :june      => [(1, :melon), (2, :cake), (3, :ball), (5, :trumpet)]
  :july      => [(1, :melon), (2, :umbrella), (3, :ball)]
  :august    => [(1, :teapot), (2, :melon), (3, :cat), (4, :umbrella)]
  :september => [(1, :ball), (2, :piano), (3, :boot), (4, :trumpet), (6, :umbrella)]
  :october   => [(1, :cat), (2, :boot), (4, :umbrella)]
  :november  => [(1, :teapot), (2, :trumpet), (3, :ball), (5, :boot)]
  :december  => [(1, :trumpet), (2, :piano), (3, :cat), (4, :boot), (5, :cake)]
}

fn diary(month: Month) -> List<(Date, Thing, Text)> {
  match month {
    :january => [(5, :ball, "the match"), (10, :melon, "Sunday lunch"), (19, :teapot, "the vicar")]
    :february => [
      (5, :cake, "a birthday"), (8, :trumpet, "band practice"), (14, :cake, "a valentine"),
      (20, :boot, "a long walk"),
    ]
    :march => [(7, :umbrella, "a gale"), (11, :ball, "the cup tie"), (28, :cake, "Easter tea")]
    :april => [(12, :umbrella, "showers"), (17, :melon, "a picnic"), (21, :cat, "the vet")]
    :may => [
      (6, :trumpet, "the parade"), (10, :piano, "the tuner"), (14, :ball, "the cup final"),
      (23, :teapot, "the fête"),
    ]
    :june => [
      (8, :melon, "breakfast"), (11, :ball, "sports day"), (19, :cake, "the wedding"),
      (22, :trumpet, "the proms"),
    ]
    :july => [
      (7, :melon, "a heatwave"), (12, :umbrella, "the tennis"), (18, :ball, "the beach"),
      (25, :melon, "a barbecue"),
    ]
    :august => [
      (8, :teapot, "a cream tea"), (15, :melon, "the regatta"), (22, :cat, "the cat show"),
      (28, :umbrella, "camping"),
    ]
    :september => [
      (9, :ball, "team trials"), (13, :trumpet, "a lesson"), (18, :piano, "the recital"),
      (22, :umbrella, "the equinox"), (27, :boot, "the harvest"),
    ]
    :october => [
      (16, :boot, "puddles"), (20, :umbrella, "a downpour"), (23, :boot, "mushrooms"),
      (31, :cat, "Halloween"),
    ]
    :november => [
      (6, :boot, "the bonfire"), (11, :trumpet, "the Last Post"), (19, :teapot, "a bad cold"),
      (23, :ball, "the derby"),
    ]
    :december => [
      (8, :cat, "the nativity"), (12, :piano, "carols"), (17, :boot, "first snow"),
      (25, :cake, "Christmas"), (30, :trumpet, "the panto"),
    ]
  }
}
