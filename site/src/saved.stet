// What's kept in the browser between visits.
import json { Json }
import storage
import ./challenge { Challenge }
import ./rules/calendar { Month }
import ./rules/medals { Medal, better_of, list_for_medal, medal_for }
import ./rules/pattern { Pattern }
import ./rules/puzzle { Puzzle }
import ./rules/run { play }
import ./rules/year

// A list for each challenge, by its id.
data Lists { patterns: Map<Text, Pattern> = Map() }
Lists is Json

fn read_lists(text: Str) -> Lists? {
  json.decode_saved<Lists>(text) catch _ { return salvage(text) }
}

// Takes the lists one at a time, so that one which can't be read costs only its own puzzle.
fn salvage(text: Str) -> Lists? {
  options = json.Options { allow_duplicates: true, keep_deeper_raw: true }
  document = json.parse_with(text, options) catch _ { return none }
  entries = document.at("patterns").entries() catch _ { return none }
  var lists = Lists {}
  for entry in entries {
    lists.patterns[entry.name] = entry.value.decode<Pattern>() catch _ { continue }
  }

  lists
}

live drafts = storage.slot("drafts", Lists {}, from_text: read_lists)
live wins = storage.slot("wins", Lists {}, from_text: read_lists)

live maker = storage.slot("maker", year.puzzle_for(:january))

// What's in the maker, which needn't be within the limits.
pub live in_maker = @maker.value

pub fn put_in_maker(puzzle: Puzzle) { @maker.set(puzzle) }

live medals = Month.all.map(month => {
  medal_for(year.puzzle_for(month), @wins.value.patterns.get(month.name))
})

pub live star_count = @medals.count(medal => medal == :star)

pub fn medal_of(month: Month) -> Medal { @medals[Int(month)] }

// The first month that hasn't been won, looking from this one and then round from January.
pub fn unwon_month(from: Month) -> Month? {
  (Month.all[Int(from)..] + Month.all[..]).first_where(month => medal_of(month) == :unearned)
}

pub fn draft_of(challenge: Challenge) -> Pattern? { @drafts.value.patterns.get(challenge.id) }

pub fn keep_draft(challenge: Challenge, pattern: Pattern) {
  @drafts.change(it => it.patterns[challenge.id] = pattern)
}

pub fn best_of(challenge: Challenge) -> Pattern? {
  if not challenge.origin.has_medal() { return none }

  list_for_medal(challenge.puzzle, @wins.value.patterns.get(challenge.id))
}

pub fn keep_win(challenge: Challenge, pattern: Pattern) {
  // A list that loses could take the place of the one behind a medal.
  require play(challenge.puzzle, pattern).is_won()

  if not challenge.origin.has_medal() { return }

  @wins.change(it => {
    it.patterns[challenge.id] = better_of(challenge.puzzle, it.patterns.get(challenge.id), pattern)
  })
}
