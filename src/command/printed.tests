// Reads a printed report back into numbers. Costs are in cents.

pub data PrintedHaul { direction: Text, from: Int, to: Int, volume: Int, average: Int, cost: Int }
pub data PrintedSite { name: Text, position: Int, volume: Int, cost: Int }

// A dump or a purchase at the flat price.
pub data PrintedTrade { position: Int, volume: Int }

pub data PrintedReport {
  hauls: List<PrintedHaul> = [],
  sites: List<PrintedSite> = [],
  dumps: List<PrintedTrade> = [],
  purchases: List<PrintedTrade> = [],
  costs: Map<Text, Int> = Map(),
}

pub fn read_report(text: Str) -> PrintedReport {
  var printed = PrintedReport {}
  for line in text.lines() {
    words = line.words().list()
    match words {
      [name, "pit" | "tip", position, volume, "yd³", ..] => printed.sites.push(PrintedSite {
        name,
        position: number(position),
        volume: number(volume),
        cost: number(words[words.size - 1]),
      })
      [_, direction, from, to, volume, "yd³", average, "yd", cost] => printed.hauls.push(
        PrintedHaul {
          direction,
          from: number(from),
          to: number(to),
          volume: number(volume),
          average: number(average),
          cost: number(cost),
        }
      )
      [action, position, volume, "yd³"] => {
        expect action is "Dump" | "Buy"
        trade = PrintedTrade { position: number(position), volume: number(volume) }
        if action == "Dump" { printed.dumps.push(trade) } else { printed.purchases.push(trade) }
      }
      [item, cost] => if cost.starts_with("$") { printed.costs[item] = number(cost) }
      else => {}
    }
  }

  printed
}

// Returns the number that a word shows, or its cents if it's in dollars.
fn number(word: Str) -> Int {
  word.trim_prefix("$").replace(",", "").replace(".", "").to_int() else panic("that's a number")
}
