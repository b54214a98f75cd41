// Dollars and cents, and how an exact cost is rounded to them.
import ./prices { Price }

// A Decimal would be too narrow for the largest volumes at the highest prices.
pub data Money { cents: i128 } where cents >= 0

pub Money is Shown {
  fn text(self) -> Text {
    "${(@cents / 100).text().with_commas()}.{Int(@cents % 100).zero_pad(2)}"
  }
}

// The claims about costs count in a price's units, so they're only about dollars while this holds.
claim Price(1).units == 10_000

// An exact cost is in a price's units, which are hundredths of a cent. Half a cent goes up.
pub spec fn nearest_cent(exact: Int) -> Int {
  claim -50 < 100 * result - exact <= 50

  exact.floor_div(100) + if exact.floor_mod(100) >= 50 { 1 } else { 0 }
}

// Returns what a quantity costs, to the nearest cent. The rate is in a price's units, and isn't a
// Price, since a site's track can take it past the highest one.
pub fn charge(quantity: i128, rate: Int) -> Money {
  require quantity >= 0, rate >= 0
  claim result.cents == nearest_cent(quantity * rate)

  Money { cents: (quantity * rate + 50) / 100 }
}

expect charge(123_456_789, Price(0.01).units).text() == "$1,234,567.89"
expect charge(49, Price(0.0001).units).text() == "$0.00"
expect charge(50, Price(0.0001).units).text() == "$0.01"
