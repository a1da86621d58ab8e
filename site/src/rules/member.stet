// One member of the circle, with their recent charts and the follow-ups that they're owed.
import json { Json }
import random { Rng }
import unicode
import ./chart { Plan }
import ./coach
import ./habits { Entry, Habits }
import ./rule { Rule }
import ./trial { Review }

// Only the latest charts are kept, so that a habit that's been broken stops showing.
pub const log_length = 30

// A follow-up is one of the next few charts. If it were always the next, it would be no test.
pub const follow_up_window = 3
pub type Delay = Int where 0 <= it < follow_up_window

pub const longest_name = 24
pub type Name = Text where not it.is_blank() and it.char_count() <= longest_name

pub type Member {
  pub readonly id: Int,
  pub name: Name,
  pub readonly finished: Size = 0,
  pub readonly log: List<Entry> = [],
  // There's a place here for each of the next charts, which may hold a follow-up.
  pub readonly upcoming: [Plan?; follow_up_window] = [none, none, none],
}

pub Member is Json

pub fn Member.new(id: Int, take name: Name) -> Member { Member { id, name } }

pub fn Member.next_number(self) -> Int { @finished + 1 }
pub fn Member.habits(self) -> Habits { Habits.of(@log) }

pub fn Member.is_called(self, name: Str) -> Bool {
  unicode.name_key(@name) == unicode.name_key(name)
}

pub fn Member.next_plan(self, rules: [Rule], edit rng: Rng) -> Plan {
  claim if @upcoming[0] is some(due) and coach.is_about_listed_rule(due, rules) { result == due }

  coach.next_plan(rules, @upcoming[0], @habits().tendency(), edit rng)
}

// The log ends with the verdict that was marked, and a mistake's follow-up has been given a place.
pub spec fn Member.has_taken_in(self, review: Review) -> Bool {
  @log.last() is some(entry)
    and entry.number == @finished
    and entry.verdict == review.verdict
    and entry.rule == review.subject?.rule
    and entry.shown == review.shown
    and if coach.follow_up(review) is some(plan) {
      any place in @upcoming { place == plan }
    } else {
      true
    }
}

// Logs a finished chart. Its follow-up, if it has one, takes the first free place after `delay`.
pub fn Member.record(edit self, review: Review, delay: Delay) {
  claim @finished == old @finished + 1 and @id == old @id and @name == old @name

  claim @has_taken_in(review)

  // The log only ever loses its oldest chart, and only once it has 30.
  claim @log[..@log.size - 1] == (old @log)[if old @log.size < 30 { 0 } else { 1 }..]

  // The follow-ups that were waiting each move up one.
  claim every i in 1..follow_up_window {
    if old @upcoming[i] is some(waiting) { @upcoming[i - 1] == waiting }
  }

  // Nothing else is queued, so a follow-up is dealt just once.
  claim @upcoming.count(place => place is not none)
    == (old @upcoming)[1..].count(place => place is not none)
      + Int(coach.follow_up(review) is not none)

  @finished += 1
  @log.push(Entry {
    number: @finished,
    verdict: review.verdict,
    rule: review.subject?.rule,
    shown: review.shown,
  })

  if @log.size > log_length { _ = @log.remove(0) }

  @upcoming = [copy @upcoming[1], copy @upcoming[2], none]
  var place: Int = delay
  while @upcoming[place] is not none { place += 1 }
  @upcoming[place] = coach.follow_up(review)
}
