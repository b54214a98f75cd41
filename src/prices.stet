// What the work costs, in dollars.
pub type Price = Decimal(4) where 0 <= it <= 1_000_000, "must be from 0 to 1000000"

// Every yard is paid for. If it were free, no haul would be better than a longer one.
pub type HaulPrice = Price where it > 0, "must be above 0"

pub data Prices {
  dig: Price = 0,   // For a cubic yard in the ground. The others are for a packed one.
  haul: HaulPrice,  // For each yard that it's carried.
  dump: Price,
  buy: Price,
}

// Returns the most yards that soil can be carried for no more than dumping it and buying more.
pub fn Prices.longest_haul(self) -> Int {
  claim result * @haul.units <= @dump.units + @buy.units < (result + 1) * @haul.units

  (@dump.units + @buy.units) / @haul.units
}

expect Prices { haul: 0.03, dump: 2, buy: 3 }.longest_haul() == 166
