// Where members go on the map of habits. Distances are percentages, and its lines are at a third.
import ./habits { Tally }
import ./member { Member }

// Pins that are this far apart leave each other's centers clear, even on a small phone.
const pin_room = 11

// One pin, which is for several members if theirs would cover each other.
pub data Spot { across: Int, up: Int, members: List<Member> }

// A pin is kept off the lines and the edges, so that it's plain which part it's in.
fn distance(tally: Tally) -> Int {
  percent = tally.percent() else 0
  if tally.is_habit() { percent.clamp(39, 95) } else { percent.clamp(5, 28) }
}

fn Spot.is_near(self, across: Int, up: Int) -> Bool {
  (@across - across).abs() < pin_room and (@up - up).abs() < pin_room
}

// Whether the distance is on the map, and past the line just if the tally is over one in three.
spec fn is_true_to(distance: Int, tally: Tally) -> Bool {
  0 < distance < 100
    and (3 * distance > 100) == (tally.out_of >= 3 and 3 * tally.wrong > tally.out_of)
}

pub fn spots_of(members: [Member]) -> List<Spot> {
  // Everyone has a pin, which is in the part that their two figures give, and no two pins crowd.
  claim every member in members {
    any spot in result { spot.members.has(member) }
  }

  claim every spot in result {
    every member in spot.members {
      is_true_to(spot.across, member.habits().quiet) and is_true_to(spot.up, member.habits().slow)
    }
  }

  claim every later, spot in result {
    every earlier in 0..later { not result[earlier].is_near(spot.across, spot.up) }
  }

  var spots = List<Spot>()
  for member in members {
    invariant every spot in spots {
      (5 <= spot.across <= 28 or 39 <= spot.across <= 95)
        and (5 <= spot.up <= 28 or 39 <= spot.up <= 95)
    }

    habits = member.habits()
    (across, up) = (distance(habits.quiet), distance(habits.slow))
    if spots.find_where(spot => spot.is_near(across, up)) is some(at) {
      spots[at].members.push(member)
    } else {
      spots.push(Spot { across, up, members: [member] })
    }
  }

  spots
}
