// The circle's editable list of rules.
import json { Json }
import ./rule { Cluster, Rule }

// A longer list couldn't be kept in mind while the line is running.
pub const most_rules = 12

pub data Listing { rule: Rule, is_active: Bool }
pub type Refusal = already_listed | full | last_active | rule_gone

pub type Rulebook { pub readonly listings: List<Listing> }
  claim any listing in @listings { listing.is_active }
  claim @listings.size <= most_rules
  // allow(slow-guard): The claim above keeps the list short.
  claim every later in 0..@listings.size {
    every earlier in 0..later { @listings[earlier].rule != @listings[later].rule }
  }

pub Rulebook is Json

pub table Preset   | label: Str {
  starter          | "Starter"
  western_electric | "Western Electric"
  nelson           | "Nelson"
}

const two_of_three = Rule.cluster(Cluster { needed: 2, among: 3, sigmas: 2 })
const four_of_five = Rule.cluster(Cluster { needed: 4, among: 5, sigmas: 1 })

// Each preset lists the same eight patterns, and switches on its own.
pub fn Rulebook.of(preset: Preset) -> Rulebook {
  is_nelson = preset == :nelson
  Rulebook {
    listings: [
      Listing { rule: :spike(3), is_active: true },
      Listing { rule: :run(if is_nelson { 9 } else { 8 }), is_active: true },
      Listing { rule: :climb(6), is_active: preset != :western_electric },
      Listing { rule: two_of_three, is_active: true },
      Listing { rule: four_of_five, is_active: preset != :starter },
      Listing { rule: :zigzag(14), is_active: is_nelson },
      Listing { rule: :hugging(15), is_active: is_nelson },
      Listing { rule: :straddle(8), is_active: is_nelson },
    ],
  }
}

pub fn Rulebook.active(self) -> List<Rule> {
  claim not result.is_empty()
  claim every rule: Rule {
    result.has(rule) == @listings.has(Listing { rule, is_active: true })
  }

  @listings.filter(listing => listing.is_active).map(listing => listing.rule)
}

// The rules that the circle has added or edited, which no preset would bring back.
pub fn Rulebook.own_rules(self) -> List<Rule> {
  rules = @listings.map(listing => listing.rule)
  rules.filter(rule => not Preset.all.any(preset => Rulebook.of(preset).has(rule)))
}

pub fn Rulebook.has(self, rule: Rule) -> Bool { @position_of(rule) is not none }

fn Rulebook.position_of(self, rule: Rule) -> Size? {
  @listings.find_where(listing => listing.rule == rule)
}

pub fn Rulebook.is_last_active(self, rule: Rule) -> Bool {
  not @listings.any(listing => listing.is_active and listing.rule != rule)
}

spec fn Rulebook.is_only_active(self, rule: Rule) -> Bool {
  every listing in @listings { listing.is_active == (listing.rule == rule) }
}

pub fn Rulebook.set_active(edit self, rule: Rule, is_active: Bool) {
  claim fails == (not is_active and (old self).is_only_active(rule))
  claim if fails {
    identical(self, old self)
  } else {
    @listings == old @listings.map(listing => if listing.rule == rule {
      Listing { rule, is_active }
    } else {
      listing
    })
  }

  at = @position_of(rule) else return
  if not is_active and @is_last_active(rule) { fail Refusal.last_active }
  @listings[at].is_active = is_active
}

pub fn Rulebook.remove(edit self, rule: Rule) {
  claim fails == (old self).is_only_active(rule)
  claim if fails {
    identical(self, old self)
  } else {
    every listing: Listing {
      @listings.has(listing) == (old @listings.has(listing) and listing.rule != rule)
    }
  }

  at = @position_of(rule) else return
  if @is_last_active(rule) { fail Refusal.last_active }
  _ = @listings.remove(at)
}

// Why `put` would refuse, if it would.
pub fn Rulebook.refusal_of(self, rule: Rule, replaced: Rule?) -> Refusal? {
  if replaced is some(previous) and not @has(previous) { return :rule_gone }
  if replaced != rule and @has(rule) { return :already_listed }
  if replaced is none and @listings.size >= most_rules { :full } else { none }
}

// Puts `rule` in the place of `replaced`. If that's none, it's added and switched on.
pub fn Rulebook.put(edit self, rule: Rule, replaced: Rule?) {
  claim if fails { identical(self, old self) } else { @has(rule) }

  // An edit never brings back a rule that has gone from the list.
  claim if replaced is not none { @listings.size == old @listings.size }

  // It's refused only for that, for a repeat, or for a thirteenth rule.
  spec is_edit = any listing in old @listings { listing.rule == replaced }
  spec is_repeat = replaced != rule and any listing in old @listings { listing.rule == rule }
  claim fails == (is_repeat or (not is_edit and (replaced is not none or old @listings.size == 12)))
  claim if succeeds and not is_edit {
    @listings == old @listings + [Listing { rule, is_active: true }]
  }

  claim if succeeds and is_edit {
    @listings == old @listings.map(listing => if listing.rule == replaced {
      Listing { ..listing, rule }
    } else {
      listing
    })
  }

  if @refusal_of(rule, replaced) is some(refusal) { fail refusal }
  if replaced is some(previous) and @position_of(previous) is some(at) {
    @listings[at].rule = rule
  } else {
    @listings.push(Listing { rule, is_active: true })
  }
}

test "the presets switch on the published rules" {
  expect Rulebook.of(:starter).active() == [:spike(3), :run(8), :climb(6), two_of_three]
  expect Rulebook.of(:western_electric).active() == [:spike(3), :run(8), two_of_three, four_of_five]
  expect Rulebook.of(:nelson).active().size == 8 and Rulebook.of(:nelson).has(:run(9))
}

test "an edited rule keeps its place and its switch, and can't repeat another" {
  var book = Rulebook.of(:starter)
  book.put(:zigzag(10), :zigzag(14))
  expect book.listings[5] == Listing { rule: :zigzag(10), is_active: false }
  book.put(:run(8), :run(8))
  expect book.put(:run(8), :climb(6)) fails :already_listed
  expect book.put(:run(8), none) fails :already_listed
}

test "a full list can still be edited" {
  var book = Rulebook.of(:starter)
  for length in 10..14 { book.put(:run(length), none) }
  expect book.put(:run(5), none) fails :full
  book.put(:run(5), :run(10))
}

test "the last active rule stays" {
  var book = Rulebook.of(:starter)
  for rule in [Rule.spike(3), :climb(6), two_of_three] { book.set_active(rule, false) }
  expect book.set_active(:run(8), false) fails :last_active
  expect book.remove(:run(8)) fails :last_active
  book.remove(:spike(3))
  expect book.listings.size == 7
}
