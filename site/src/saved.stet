// What's kept in the browser between visits.
import json { Json }
import storage
import ./challenge { Challenge }
import ./rules/calendar { Month }
import ./rules/medals { Medal, better_of, medal_for }
import ./rules/pattern { Pattern }
import ./rules/year

// A list for each challenge, by its id.
data Lists { patterns: Map<Text, Pattern> = Map() }
Lists is Json

live drafts = storage.slot("drafts", Lists {})
live wins = storage.slot("wins", Lists {})

live medals = Month.all.map(month => {
  medal_for(year.puzzle_for(month), @wins.value.patterns.get(month.name))
})

pub live star_count = @medals.count(medal => medal == :star)

pub fn medal_of(month: Month) -> Medal { @medals[Int(month)] }

// The first month that hasn't been won, looking from this one and then round from January.
pub fn unwon_month(from: Month) -> Month? {
  (Month.all[Int(from)..] + Month.all[..]).first_where(month => medal_of(month) == :unearned)
}

pub fn draft_of(challenge: Challenge) -> Pattern? { @drafts.value.patterns.get(challenge.id) }

pub fn keep_draft(challenge: Challenge, pattern: Pattern) {
  @drafts.change(it => it.patterns[challenge.id] = pattern)
}

// Only the months of the year have medals.
pub fn keep_win(challenge: Challenge, pattern: Pattern) {
  if challenge.dip is not none { return }

  @wins.change(it => {
    it.patterns[challenge.id] = better_of(challenge.puzzle, it.patterns.get(challenge.id), pattern)
  })
}
