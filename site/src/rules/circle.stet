// All that's saved: a quality circle's members, who take turns at one screen, and their rules.
import json { Json }
import ./member { Delay, Member }
import ./rulebook { Rulebook }
import ./trial { Review }

pub type Circle {
  pub rulebook: Rulebook,
  pub readonly members: List<Member>,
  // The position of the member whose turn it is.
  turn: Size,
  next_id: Int,
}
  claim @turn < @members.size

pub Circle is Json

pub fn Circle.new() -> Circle {
  Circle { rulebook: Rulebook.of(:starter), members: [Member(1, "Guest")], turn: 0, next_id: 2 }
}

pub fn Circle.learner(self) -> read Member { @members[@turn] }

pub fn Circle.record(edit self, id: Int, review: Review, delay: Delay) {
  if edit @members.first_where(member => member.id == id) is some(member) {
    member.record(review, delay)
  }
}
