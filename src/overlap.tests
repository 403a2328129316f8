const acme: Place = :client("acme")
const birch: Place = :client("birch")

test "a third of the typing earns a third of the minutes" {
  var shares = Shares.new()
  winners = List.filled_by(60, _ => shares.award([acme, birch, acme]))
  expect winners.count(winner => winner == birch) == 20
}

test "what's owed is never paid with a minute that was all another's" {
  var shares = Shares.new()
  expect shares.award([acme, birch]) == acme
  expect shares.award([acme]) == acme
  expect shares.award([acme, birch]) == birch
}

type Slots = Int where 1 <= it <= 6

test "two clients always stay within half a minute of their exact shares" (
  minutes: List<(Slots, Slots)>,
) {
  var shares = Shares.new(), exact = 0.0, awarded = 0.0
  for (for_acme, for_birch) in minutes {
    exact += F64(for_acme) / F64(for_acme + for_birch)
    if shares.award(List.filled(for_acme, acme) + List.filled(for_birch, birch)) == acme {
      awarded += 1.0
    }

    expect (awarded - exact).abs() < 0.500_001
  }
}
