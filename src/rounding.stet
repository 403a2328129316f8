// Rounds a day's minutes to billing units, so that the clients' totals add up to the day's.

// The billing unit, in minutes.
pub type Unit = Int where 1 <= it <= 24 * 60

// Rounds to the nearest whole number of units. Half a unit goes up.
pub fn round_day(minutes: Size, unit: Unit) -> Int {
  claim result % unit == 0
  claim -unit < 2 * (result - minutes) <= unit

  (minutes + unit / 2) / unit * unit
}

// Rounds each client's minutes by the largest remainder method: every total is rounded down, and
// the units that the day still lacks go to those that lost the most, or the first of two that tie.
pub fn round_clients(exact: [Size], unit: Unit) -> List<Int> {
  claim result.size == exact.size
  claim result.sum() == round_day(exact.sum(), unit)
  claim every rounded in result { rounded % unit == 0 }

  // Nobody pays for a whole unit that wasn't worked, or gets one free.
  claim every at, rounded in result { -unit < rounded - exact[at] < unit }

  var units = List<Int>()
  for at, minutes in exact {
    invariant units.size == at and units.sum() * unit <= exact[..at].sum()
    invariant every client, count in units { -unit < count * unit - exact[client] < unit }

    units.push(minutes / unit)
  }

  day_units = round_day(exact.sum(), unit) / unit
  while units.sum() < day_units {
    invariant units.size == exact.size and units.sum() <= day_units
    invariant every client, count in units { -unit < count * unit - exact[client] < unit }

    units[furthest_below(exact, units, unit)] += 1
  }

  units.map(count => count * unit)
}

fn furthest_below(exact: [Size], units: [Int], unit: Unit) -> Size {
  proved require units.size == exact.size and units.sum() * unit < exact.sum()
  claim result < exact.size and units[result] * unit < exact[result]

  var furthest = 0, largest_loss = 0
  for at, minutes in exact {
    invariant largest_loss >= 0 and 0 <= furthest < exact.size
    invariant if largest_loss == 0 {
      units[..at].sum() * unit >= exact[..at].sum()
    } else {
      units[furthest] * unit < exact[furthest]
    }

    loss = minutes - units[at] * unit
    if loss > largest_loss { (furthest, largest_loss) = (at, loss) }
  }

  furthest
}
