// What she has decided about stretches of her time.
import json { Json }
import ./projects { Client }

pub type Decision = bill(Client) | dismiss | undecided

// The stretch ends just before `end`.
pub data Assignment { start: Moment, end: Moment, decision: Decision }

pub data Assignments { oldest_first: List<Assignment> = [] }

pub Assignments is Json { is_saved = true }

// A stretch counts even if a later one has overruled it.
pub fn Assignments.has_client(self, name: Str) -> Bool {
  @oldest_first.any(stretch => stretch.decision is :bill(client) and client == name)
}

// The stretches keep their times and order, and just those that were `from`'s have changed hands.
pub spec fn Assignments.is_renaming_of(self, was: Assignments, from: Str, to: Client) -> Bool {
  @oldest_first.size == was.oldest_first.size and every at, stretch in was.oldest_first {
    @oldest_first[at]
      == if stretch.decision is :bill(client) and client == from {
        Assignment { ..stretch, decision: :bill(to) }
      } else {
        stretch
      }
  }
}

pub fn Assignments.rename(edit self, from: Str, to: Client) {
  claim @is_renaming_of(old self, from, to)

  for edit stretch in @oldest_first {
    if stretch.decision is :bill(client) and client == from { stretch.decision = :bill(to) }
  }
}

spec fn covers(stretch: Assignment, moment: Moment) -> Bool {
  stretch.start <= moment < stretch.end
}

// Where stretches overlap, her latest word stands.
pub fn Assignments.decision_at(self, moment: Moment) -> Decision {
  claim if not @oldest_first.any(stretch => covers(stretch, moment)) { result is :undecided }
  claim every at, stretch in @oldest_first {
    if covers(stretch, moment) and not @oldest_first[at + 1..].any(later => covers(later, moment)) {
      result == stretch.decision
    }
  }

  @oldest_first.last_where(stretch => stretch.start <= moment < stretch.end)?.decision
    else :undecided
}

// Returns those that bear on this time, so that each of its minutes needn't search years of others.
pub fn Assignments.during(self, start: Moment, end: Moment) -> Assignments {
  claim every moment: Moment {
    if start <= moment < end { result.decision_at(moment) == @decision_at(moment) }
  }

  Assignments {
    oldest_first: @oldest_first.filter(stretch => stretch.start < end and start < stretch.end),
  }
}
