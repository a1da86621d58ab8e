// One member of the circle, with their recent charts and the follow-ups that they're owed.
import json { Json }
import random { Rng }
import unicode
import ./chart { Chart }
import ./coach
import ./dealer
import ./habits { Entry, Habits, Source }
import ./plan { Plan }
import ./promises { brings_back }
import ./rule { Kind, Rule, kind_of }
import ./search
import ./trial { Review }

// Only the latest charts are kept, so that a habit that's been broken stops showing.
pub const log_length = 30

// A follow-up is one of the next few charts. If it were always the next, it would be no test.
pub const follow_up_window = 3
pub type Delay = Int where 0 <= it < follow_up_window

pub const longest_name = 24
pub type Name = Text where not it.is_blank() and it.char_count() <= longest_name

pub type Member {
  pub readonly id: Int,
  pub name: Name,
  pub readonly finished: Size = 0,
  pub readonly log: List<Entry> = [],
  // There's a place here for each of the next charts, which may hold a follow-up.
  pub readonly upcoming: [Plan?; follow_up_window] = [none, none, none],
  // The returns that were cut short by a false alarm, in the order that they began waiting.
  pub readonly waiting: List<Plan> = [],
}
  claim every plan in @waiting { plan.kind_of_return() is not none }
  // allow(slow-guard): There are only seven kinds.
  claim every later in 0..@waiting.size {
    every earlier in 0..later {
      @waiting[earlier].kind_of_return() != @waiting[later].kind_of_return()
    }
  }

pub Member is Json

pub fn Member.new(id: Int, take name: Name) -> Member { Member { id, name } }

pub fn Member.next_number(self) -> Int { @finished + 1 }
pub fn Member.habits(self) -> Habits { Habits.of(@log) }

pub spec fn Member.renamed(self, name: Name) -> Member { Member { ..self, name } }

pub fn Member.is_called(self, name: Str) -> Bool {
  unicode.name_key(@name) == unicode.name_key(name)
}

fn can_be_dealt(owed: Plan, rules: [Rule]) -> Bool {
  require not rules.is_empty()
  claim never panics
  claim terminates

  coach.handed_on(owed, rules) is not none
}

fn Member.has_follow_up_due(self, rules: [Rule]) -> Bool {
  @upcoming[0] is some(plan) and can_be_dealt(plan, rules)
}

// What the next chart is owed. A waiting return only takes a chart on which no follow-up is due,
// and a return that's dropped takes none.
fn Member.owed_next(self, rules: [Rule]) -> Plan? {
  require not rules.is_empty()
  claim never panics
  claim terminates

  if @has_follow_up_due(rules) { return @upcoming[0] }
  @waiting.first_where(plan => can_be_dealt(plan, rules))
}

pub fn Member.is_due_a_chart(self, rules: [Rule]) -> Bool {
  require not rules.is_empty()
  claim result
    == (@upcoming[0] is some(due) and can_be_dealt(due, rules)
      or any plan in @waiting { can_be_dealt(plan, rules) })

  @owed_next(rules) is not none
}

pub fn Member.is_due_a_return(self, rules: [Rule]) -> Bool {
  @owed_next(rules)?.kind_of_return() is not none
}

pub fn Member.next_plan(self, rules: [Rule], edit rng: Rng) -> Plan {
  require not rules.is_empty()
  claim if @upcoming[0] is some(due) and coach.is_about_listed_rule(due, rules) { result == due }
  claim if @upcoming[0] is some(due) { coach.honors(result, due, rules) }

  // A chart that has no follow-up goes to the return that has waited longest.
  claim if @upcoming[0] is none and @waiting.first() is some(first) {
    coach.honors(result, first, rules)
      and (result == first or not coach.is_about_listed_rule(first, rules))
  }

  claim coach.is_about_listed_rule(result, rules)

  coach.next_plan(rules, @owed_next(rules), @habits().tendency(), edit rng)
}

// Whether the chart brings back the signal whose turn it is, if there is one.
pub spec fn Member.is_repaid_by(self, dealt: Chart) -> Bool {
  owed = @owed_next(dealt.rules) else return true
  if coach.handed_on(owed, dealt.rules) is some(:returning(due)) { brings_back(dealt, due) }
}

pub fn Member.next_chart(self, rules: [Rule], edit rng: Rng) -> Chart {
  require not rules.is_empty()
  claim never panics
  claim result.rules == rules

  // What's owed is dealt, and nothing is dealt for a rule that isn't active.
  claim if @upcoming[0] is some(:returning(due)) and rules.has(due.rule) {
    brings_back(result, due)
  }

  claim @is_repaid_by(result) and result.design != :measured

  claim if @upcoming[0] is some(:near_miss(_)) {
    result.design is :near_miss(_)
      or (result.design is :scatter and not search.can_fall_short(rules))
  }

  claim if result.design is :signal(stretch, _) | :near_miss(stretch) | :returning(stretch) {
    rules.has(stretch.rule)
  }

  dealer.deal(rules, @next_plan(rules, edit rng), edit rng)
}

// The log ends with the verdict that was marked, and a mistake's follow-up has been given a place.
pub spec fn Member.has_taken_in(self, review: Review) -> Bool {
  @log.last() is some(entry)
    and entry.number == @finished
    and entry.verdict == review.verdict
    and entry.rule == review.subject?.rule
    and entry.shown == review.shown
    and entry.source?.sheet_name == review.chart.batch?.sheet_name
    and entry.source?.batch_number == review.chart.batch?.number
    and if coach.follow_up(review) is some(plan) {
      any place in @upcoming { place == plan }
    } else {
      true
    }
}

// The follow-ups that were waiting have each moved up one.
pub spec fn Member.has_moved_on_from(self, before: Member) -> Bool {
  every i in 1..follow_up_window {
    if before.upcoming[i] is some(waiting) { @upcoming[i - 1] == waiting }
  }
}

// Whatever happens on the charts between, a mistake's follow-up is due on one of the next three.
pub proof fn a_follow_up_is_due_within_three(
  review: Review,
  first: Member,
  second: Member,
  third: Member,
) {
  require first.has_taken_in(review)
    and second.has_moved_on_from(first)
    and third.has_moved_on_from(second)
  claim if coach.follow_up(review) is some(plan) {
    first.upcoming[0] == plan or second.upcoming[0] == plan or third.upcoming[0] == plan
  }
}

spec fn Member.is_owed_a_return_of(self, kind: Kind) -> Bool {
  any place in @upcoming { place?.kind_of_return() == kind }
    or any plan in @waiting { plan.kind_of_return() == kind }
}

// Waiting returns leave the line once their turn has come. One that's cut short joins it at the
// back, unless one of its kind is there already.
fn Member.waiting_after(self, review: Review) -> List<Plan> {
  rules = review.chart.rules
  var line = copy @waiting
  if not @has_follow_up_due(rules) {
    dealt_at = line.find_where(plan => can_be_dealt(plan, rules))
    line.remove_range(0, if dealt_at is some(at) { at + 1 } else { line.size })
  }

  if review.verdict is :false_alarm
      and @owed_next(rules) is some(dealt)
      and dealt.kind_of_return() is some(kind)
      and not line.any(plan => plan.kind_of_return() == kind) {
    line.push(dealt)
  }

  line
}

fn source_of(dealt: Chart) -> Source? {
  batch = try dealt.batch
  Source {
    sheet_name: batch.sheet_name,
    batch_number: batch.number,
    sigma: dealt.sigma(),
    is_return: dealt.design is :returning(_),
  }
}

// Logs a finished chart. Its follow-up, if it has one, takes the first free place after `delay`.
pub fn Member.record(edit self, review: Review, delay: Delay) {
  claim @finished == old @finished + 1 and @id == old @id and @name == old @name

  claim @has_taken_in(review) and @has_moved_on_from(old self)

  // The log only ever loses its oldest chart, and only once it has 30.
  claim @log[..@log.size - 1] == (old @log)[if old @log.size < 30 { 0 } else { 1 }..]

  // Nothing else is given a place, so a follow-up is due just once.
  claim @upcoming.count(place => place is not none)
    == (old @upcoming)[1..].count(place => place is not none)
      + Int(coach.follow_up(review) is not none)

  // A false alarm never costs a return of a kind that's active, wherever it was in line.
  claim if review.verdict is :false_alarm {
    every rule in review.chart.rules {
      if (old self).is_owed_a_return_of(kind_of(rule)) { @is_owed_a_return_of(kind_of(rule)) }
    }
  }

  // While follow-ups are due, every waiting return keeps its place in the line.
  claim if (old self).has_follow_up_due(review.chart.rules) {
    @waiting.size >= (old @waiting).size and @waiting[..(old @waiting).size] == old @waiting
  }

  // Only a false alarm adds to the line, and what it adds is the return just as it was owed.
  claim every at, plan in @waiting {
    (old @waiting).has(plan)
      or (review.verdict is :false_alarm and old @upcoming[0] == plan and at == @waiting.size - 1)
  }

  @waiting = @waiting_after(review)
  @finished += 1
  @log.push(Entry {
    number: @finished,
    verdict: review.verdict,
    rule: review.subject?.rule,
    shown: review.shown,
    source: source_of(review.chart),
  })

  if @log.size > log_length { _ = @log.remove(0) }

  @upcoming = [copy @upcoming[1], copy @upcoming[2], none]
  var place: Int = delay
  while @upcoming[place] is not none { place += 1 }
  @upcoming[place] = coach.follow_up(review)
}
