// Divides the minutes in which she typed in several places.
//
// A minute goes whole to one place. Giving each to its busiest place would leave nothing for a
// client that has a third of every minute, so the losers carry their shares forward until they win
// one.
import ./minutes { Place }

// A minute is counted in this many parts, which divides evenly among up to 16 slots.
const parts_per_minute = 720_720

pub type Shares { owed: Map<Place, Int> = Map() }

pub fn Shares.new() -> Shares { Shares {} }

// Picks the place that gets this minute: of those that she typed in, the one that's owed the most.
pub fn Shares.award(edit self, typing: [Place]) -> Place? {
  claim if result is some(winner) { typing.has(winner) } else { typing.is_empty() }

  if typing.is_empty() { return none }
  share = parts_per_minute / typing.size
  for place in typing { @owed.get_or_insert(place, 0) += share }
  winner = typing.max_by(place => @owed[place]) else panic("she typed somewhere")
  @owed[winner] -= share * typing.size
  winner
}
