// Adds up a day's billed minutes for each client.
import ./projects { Client }
import ./rounding { Unit, round_clients, round_day }
import ./sheets { Total }
import ./verdicts { Verdict }

pub spec fn billed_minutes(day: [Verdict]) -> Int { day.count(verdict => verdict is :billed(_, _)) }

pub spec fn minutes_of(client: Str, day: [Verdict]) -> Int {
  day.count(verdict => verdict is :billed(payer, _) and payer == client)
}

// Returns a total for each client that's billed, in the order of their first minutes.
pub fn add_up(day: [Verdict], unit: Unit) -> List<Total> {
  claim every total in result { total.exact == minutes_of(total.client, day) }

  // No minute is in two totals, or in none.
  claim every at, total in result {
    every earlier in 0..at { result[earlier].client != total.client }
  }

  claim result.sum(total => total.exact) == billed_minutes(day)
  claim result.sum(total => total.rounded) == round_day(billed_minutes(day), unit)
  claim every total in result {
    total.rounded % unit == 0 and -unit < total.rounded - total.exact < unit
  }

  by_client = count_minutes(day)
  clients = by_client.keys()
  exact = by_client.values()
  rounded = round_clients(exact, unit)
  var totals = List<Total>()
  for at, client in clients {
    invariant totals.sum(total => total.exact) == exact[..at].sum()
    invariant totals.sum(total => total.rounded) == rounded[..at].sum()

    totals.push(Total { client, exact: exact[at], rounded: rounded[at] })
  }

  totals
}

fn count_minutes(day: [Verdict]) -> Map<Client, Size> {
  claim result.values().sum() == billed_minutes(day)
  claim every client, minutes in result { minutes == minutes_of(client, day) }

  var by_client = Map<Client, Size>()
  for at, verdict in day {
    invariant by_client.values().sum() == billed_minutes(day[..at])
    invariant every client: Client {
      (by_client.get(client) else 0) == minutes_of(client, day[..at])
    }

    if verdict is :billed(client, _) { by_client.get_or_insert(client, 0) += 1 }
  }

  by_client
}
