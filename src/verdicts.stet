// Decides what each minute was: a client's, doubtful, an unattended job's, or nobody's.
import ./minutes { Minute, Place }
import ./overlap
import ./projects { Client }

// A pause is a run of whole minutes with no typing. After more than this many, she was away.
pub const away_after = 30

// The longest pause that counts as reading.
pub type ReadingLimit = Int where 0 <= it <= away_after

pub type Basis = typing | reading | assigned

pub type Verdict =
  | billed(Client, Basis)
  | doubtful(Doubt)
  | unattended(Set<Place>)
  | dismissed
  | away

pub type Doubt = no_project(folder: Text) | unknown_folder | pause(from: Place, to: Place)

// The minute is in a short pause, and her last keys before it and her first after it were both for
// this client. This doesn't mention output.
pub spec fn was_reading(minutes: [Minute], at: Int, client: Client, limit: Int) -> Bool {
  any first in 0..minutes.size {
    any last in 0..minutes.size {
      first < at < last
        and last - first - 1 <= limit
        and minutes[first].typing.last() == :client(client)
        and minutes[last].typing.first() == :client(client)
        and every between in first + 1..last { minutes[between].typing.is_empty() }
    }
  }
}

pub spec fn is_fair(verdict: Verdict, minutes: [Minute], at: Int, limit: Int) -> Bool {
  minute = minutes.get(at) else return false
  match minute.decision {
    :bill(client) => verdict == :billed(client, :assigned)
    :dismiss => verdict is :dismissed
    :undecided => match verdict {
      :billed(client, :typing) => minute.typing.has(:client(client))
      :billed(client, :reading) => was_reading(minutes, at, client, limit)
      // A minute whose typing is all for clients is billed, and no other typing is lost.
      :doubtful(_) =>
        minute.typing.is_empty() or minute.typing.any(place => place is not :client(_))
      :unattended(_) | :away => minute.typing.is_empty()
      :billed(_, :assigned) | :dismissed => false
    }
  }
}

// The minute is in a pause of at most half an hour, between typing in `first` and in `last`.
spec fn is_in_pause(minutes: [Minute], first: Int, at: Int, last: Int) -> Bool {
  0 <= first < at < last < minutes.size
    and last - first - 1 <= 30
    and not minutes[first].typing.is_empty()
    and not minutes[last].typing.is_empty()
    and every between in first + 1..last { minutes[between].typing.is_empty() }
}

// No part of such a pause is time away, or put down to any job but those of the clients at its
// ends.
spec fn hides_no_pause(verdict: Verdict, minutes: [Minute], at: Int) -> Bool {
  every first in 0..minutes.size {
    every last in 0..minutes.size {
      if is_in_pause(minutes, first, at, last) {
        verdict is not :away
          and if verdict is :unattended(jobs) {
            not jobs.is_empty() and every job in jobs {
              job is :client(_)
                and (minutes[first].typing.last() == job or minutes[last].typing.first() == job)
            }
          }
      }
    }
  }
}

pub fn judge(minutes: [Minute], limit: ReadingLimit) -> List<Verdict> {
  // Each minute gets one verdict, and a verdict has room for one client.
  claim result.size == minutes.size
  claim every at, verdict in result { is_fair(verdict, minutes, at, limit) }
  claim every at, verdict in result { hides_no_pause(verdict, minutes, at) }

  // No reading is lost, unless she has decided otherwise.
  claim every at, verdict in result {
    every client: Client {
      if minutes[at].decision is :undecided and was_reading(minutes, at, client, limit) {
        verdict == :billed(client, :reading)
      }
    }
  }

  var shares = overlap.Shares.new(), verdicts = List<Verdict>()
  for at, minute in minutes {
    // A minute that she has decided is drafted too, or deciding it could move later shared minutes.
    drafted = match shares.award(minute.typing) {
      some(place) => hands_on(place, :typing)
      none => judge_idle(minutes, at, limit)
    }

    verdicts.push(match minute.decision {
      :bill(client) => :billed(client, :assigned)
      :dismiss => :dismissed
      :undecided => drafted
    })
  }

  verdicts
}

fn hands_on(place: Place, basis: Basis) -> Verdict {
  match place {
    :client(client) => :billed(client, basis)
    :folder(folder) => :doubtful(:no_project(folder))
    :unknown => :doubtful(:unknown_folder)
  }
}

fn judge_idle(minutes: [Minute], at: Size, limit: ReadingLimit) -> Verdict {
  require at < minutes.size and minutes[at].typing.is_empty()
  claim if result is :billed(client, basis) {
    basis is :reading and was_reading(minutes, at, client, limit)
  }

  claim every client: Client {
    if was_reading(minutes, at, client, limit) { result == :billed(client, :reading) }
  }

  claim result is not :dismissed
  claim hides_no_pause(result, minutes, at)

  (first, last) = gap_around(minutes, at, away_after, minute => not minute.typing.is_empty()) else {
    running = running_jobs(minutes, at, limit, _ => true)
    return if running.is_empty() { :away } else { :unattended(running) }
  }

  from = minutes[first].typing.last() else panic("a gap follows typing")
  to = minutes[last].typing[0]
  is_short = last - first - 1 <= limit
  if is_short and from == to { return hands_on(from, :reading) }

  // Any other output, such as a clock in another window, says nothing of why she paused.
  jobs = running_jobs(minutes, at, limit, job => job is :client(_) and (job == from or job == to))
  if is_short or jobs.is_empty() { :doubtful(:pause(from, to)) } else { :unattended(jobs) }
}

// Only looks at the output of the places that count. A build still runs through a short silence.
fn running_jobs(
  minutes: [Minute],
  at: Size,
  limit: ReadingLimit,
  counts: fn(Place) -> Bool,
) -> Set<Place> {
  claim every job in result { counts(job) }

  if minutes[at].output.any(counts) { return Set.of(minutes[at].output.filter(counts)) }
  (first, last) =
    gap_around(minutes, at, limit, minute => minute.output.any(counts)) else return Set()

  // That output may be just the echo of her keys.
  if not minutes[last].typing.is_empty() { return Set() }
  Set.of(minutes[first].output.filter(counts)).intersection(Set.of(minutes[last].output))
}

// Returns the nearest active minute on each side, unless the gap is over `longest`.
fn gap_around(
  minutes: [Minute],
  at: Size,
  longest: Size,
  is_active: fn(Minute) -> Bool,
) -> (Size, Size)? {
  require at < minutes.size and not is_active(minutes[at])
  claim if result is some((first, last)) {
    first < at < last < minutes.size
      and is_active(minutes[first])
      and is_active(minutes[last])
      and every between in first + 1..last { not is_active(minutes[between]) }
  }

  earliest = max(at - longest, 0)
  first = earliest + try minutes[earliest..at].find_last_where(is_active)
  last = at + try minutes[at..].first_items(longest + 1).find_where(is_active)
  if last - first - 1 <= longest { (first, last) } else { none }
}
