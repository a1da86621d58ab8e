// All that's saved: a quality circle's members, who take turns at one screen, their rules and
// their sheets.
import json { Json }
import random { Rng }
import ./binder { Binder }
import ./chart { Chart }
import ./member { Delay, Member, Name }
import ./rulebook { Rulebook }
import ./sheet { Place }
import ./trial { Review, Trial }

pub type Refusal = name_taken | member_gone | member_renamed

pub type Circle {
  pub readonly rulebook: Rulebook,
  pub readonly members: List<Member>,
  // The position of the member whose turn it is.
  turn: Size,
  next_id: Int,
  pub binder: Binder = Binder(),
}
  claim @turn < @members.size

  // No id is ever used twice, so a chart can't be put down to the wrong member.
  claim every member in @members { member.id < @next_id }
  // allow(slow-guard): A circle is the few people who share one screen.
  claim every later in 0..@members.size {
    every earlier in 0..later { @members[earlier].id < @members[later].id }
  }

pub Circle is Json

pub fn Circle.new() -> Circle {
  Circle { rulebook: Rulebook.of(:starter), members: [Member(1, "Guest")], turn: 0, next_id: 2 }
}

pub fn Circle.learner(self) -> read Member { @members[@turn] }

// Where the learner is on the chosen sheet, if that's what comes next. What they're owed goes
// first.
pub fn Circle.due_place(self) -> Place? {
  if @learner().is_due_a_chart(@rulebook.active()) { return none }
  (try @binder.chosen()).place_of(@learner().id)
}

pub fn Circle.next_trial(self, edit rng: Rng) -> Trial {
  claim never panics
  claim result.rules() == @rulebook.active() and result.phase == :watching

  // With nothing owed, it's the first batch that the learner has no call for, at their place.
  spec dealt = result.dealt()
  spec id = @learner().id
  claim if not @learner().is_due_a_chart(@rulebook.active())
      and @binder.chosen() is some(sheet)
      and sheet.end_of(sheet.calls_of(id).size) < sheet.contents.figures.size {
    dealt.design == :measured
      and dealt.batch == sheet.batch(sheet.calls_of(id).size + 1)
      and result.shown_count == sheet.point_of(id)
  } else {
    dealt.design != :measured and @learner().is_repaid_by(dealt) and result.shown_count == 1
  }

  rules = @rulebook.active()
  place = @due_place() else return Trial(@learner().next_chart(rules, edit rng))
  Trial(Chart.of_batch(rules, place.batch), shown_count: place.point)
}

// A change of the active rules restarts the batches that people are partway through.
pub fn Circle.set_rulebook(edit self, take book: Rulebook) {
  claim @rulebook == book and @members == old @members and @turn == old @turn
  claim if book.active() == (old @rulebook).active() {
    @binder == old @binder
  } else {
    every at, before in old @binder.sheets { @binder.sheets[at].has_restarted(before) }
  }

  if book.active() != @rulebook.active() { @binder.restart() }
  @rulebook = book
}

fn Circle.position_of(self, id: Int) -> Size? { @members.find_where(member => member.id == id) }

// `shown` is the name that the form was opened on.
pub fn Circle.rename(edit self, id: Int, shown: Name, name: Name) {
  // A new name replaces only the one that its form showed.
  spec is_as_shown = any member in old @members { member.id == id and member.name == shown }
  spec is_taken = any member in old @members { member.id != id and member.is_called(name) }
  claim succeeds == (is_as_shown and not is_taken)

  claim @rulebook == old @rulebook and @turn == old @turn and @members.size == old @members.size
  claim @binder == old @binder
  claim every at, before in old @members {
    @members[at] == if succeeds and before.id == id { before.renamed(name) } else { before }
  }

  at = @position_of(id) else fail Refusal.member_gone
  if @members[at].name != shown { fail Refusal.member_renamed }
  if @members.any(member => member.id != id and member.is_called(name)) { fail Refusal.name_taken }
  @members[at].name = name
}

// Another tab may have removed a member, so these do nothing for an id that has gone.

pub fn Circle.record(edit self, id: Int, review: Review, delay: Delay) {
  claim @rulebook == old @rulebook and @turn == old @turn and @members.size == old @members.size

  // The verdict goes to the member that the chart was dealt to, and to nobody else.
  claim every at, before in old @members {
    if before.id == id {
      @members[at].has_taken_in(review)
        and @members[at].has_moved_on_from(before)
        and @members[at].finished == before.finished + 1
    } else {
      @members[at] == before
    }
  }

  claim if any member in @members { member.id == id } {
    every at, before in old @binder.sheets { @binder.sheets[at].has_taken_call(before, id, review) }
  } else {
    @binder == old @binder
  }

  at = @position_of(id) else return
  @members[at].record(review, delay)
  @binder.take_call(id, review)
}

pub fn Circle.reach(edit self, id: Int, place: Place) {
  claim @rulebook == old @rulebook and @members == old @members and @turn == old @turn
  claim if any member in @members { member.id == id } {
    every at, before in old @binder.sheets { @binder.sheets[at].has_reached(before, id, place) }
  } else {
    @binder == old @binder
  }

  if @position_of(id) is not none { @binder.reach(id, place) }
}

pub fn Circle.give_turn(edit self, id: Int) {
  claim @members == old @members and @rulebook == old @rulebook and @binder == old @binder
  claim if any member in @members { member.id == id } {
    @learner().id == id
  } else {
    @turn == old @turn
  }

  @turn = @position_of(id) else return
}

// The last member stays. If it was the leaver's turn, it passes to the first member.
pub fn Circle.remove(edit self, id: Int) {
  claim @rulebook == old @rulebook
  claim if (old self).learner().id != id { @learner() == (old self).learner() }
  claim every member: Member {
    @members.has(member)
      == ((old @members).has(member) and (member.id != id or old @members.size == 1))
  }

  claim if @members.size < old @members.size {
    every at, before in old @binder.sheets { @binder.sheets[at].has_forgotten(before, id) }
  } else {
    @binder == old @binder
  }

  at = @position_of(id) else return
  if @members.size == 1 { return }
  @turn = if at == @turn { 0 } else if at < @turn { @turn - 1 } else { @turn }
  _ = @members.remove(at)
  @binder.forget(id)
}

pub fn Circle.add(edit self, name: Name) {
  claim @rulebook == old @rulebook and @turn == old @turn and @binder == old @binder
  claim @members == if fails { old @members } else { old @members + [Member(old @next_id, name)] }

  if @members.any(member => member.is_called(name)) { fail Refusal.name_taken }
  @members.push(Member(@next_id, name))
  @next_id += 1
}
