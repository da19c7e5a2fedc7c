// Works out the purchases of a new part, each of which lasts for the part's `cover_days`.
import time { Date }
import ./changeover { Change }
import ./factory { Terms, Units }
import ./plan { Planned }

pub data Need { date: Date, quantity: Units }

pub fn may_buy_as_new(changes: [Change], part: Str, terms: Terms) -> Bool {
  terms.cover_days is not none
    and changes.any(change => change.add?.part == part)
    and not changes.any(change => change.remove?.part == part)
}

// Rounds up to whole packs. Returns none if the order would be too late or too large.
pub fn quantity_for(missing: Int, needed_by: Date, terms: Terms, today: Date) -> Units? {
  if terms.is_late(needed_by, today) { none } else { Units.of(missing.round_up(terms.pack_size)) }
}

// What to buy so that no batch is short, given the stock after each. Returns none if the part has
// no `cover_days`, or any of the purchases can't be made.
pub fn needs(stock: [Int], batches: [Planned], terms: Terms, today: Date) -> List<Need>? {
  cover_days = try terms.cover_days
  var found = List<Need>(), bought = 0
  for at, level in stock {
    if level + bought >= 0 { continue }
    date = batches[at].batch.date
    missing = -lowest_before(stock, batches, at, date.day_number() + cover_days) - bought
    quantity = try quantity_for(missing, date, terms, today)
    found.push(Need { date, quantity })
    bought += quantity
  }

  found
}

// The lowest stock from the batch at position `first` until the day with the number `end`.
fn lowest_before(stock: [Int], batches: [Planned], first: Size, end: Int) -> Int {
  var lowest = stock[first]
  for at in first..stock.size {
    if batches[at].batch.date.day_number() >= end { break }
    lowest = min(lowest, stock[at])
  }

  lowest
}
