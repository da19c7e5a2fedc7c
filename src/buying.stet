// Works out the purchases of a new part, each of which lasts for the part's `cover_days`.
import time { Date }
import ./advice
import ./changeover { Change }
import ./factory { Terms, Units }
import ./plan { Planned }

pub data Need { date: Date, quantity: Units }

pub fn may_buy_as_new(changes: [Change], part: Str, terms: Terms) -> Bool {
  terms.cover_days is not none and only_adds(changes, part)
}

pub fn only_adds(changes: [Change], part: Str) -> Bool {
  claim result == advice.only_adds(changes, part)

  changes.any(change => change.add?.part == part)
    and not changes.any(change => change.remove?.part == part)
}

// Rounds up to whole packs. Returns none if the order would be too late or too large.
pub fn quantity_for(missing: Int, needed_by: Date, terms: Terms, today: Date) -> Units? {
  require missing > 0
  claim (result is not none) == advice.can_order(missing, needed_by, terms, today)
  claim if result is some(quantity) {
    quantity % terms.pack_size == 0 and missing <= quantity < missing + terms.pack_size
  }

  if terms.is_late(needed_by, today) { none } else { Units.of(missing.round_up(terms.pack_size)) }
}

pub spec fn bought_by(found: [Need], day: Int) -> Int {
  found.sum(need => if need.date.day_number() <= day { Int(need.quantity) } else { 0 })
}

// Each is needed, can be ordered today, and is its day's only one.
pub spec fn are_needed(
  found: [Need],
  stock: [Int],
  batches: [Planned],
  terms: Terms,
  today: Date,
) -> Bool {
  every need in found {
    earlier = bought_by(found, need.date.day_number() - 1)
    advice.is_needed(need.quantity, need.date, earlier, stock, batches, terms)
      and bought_by(found, need.date.day_number()) == earlier + need.quantity
      and advice.arrives(today.day_number(), need.date, terms)
  }
}

// None of the first `count` batches is short.
pub spec fn are_enough(found: [Need], stock: [Int], batches: [Planned], count: Int) -> Bool {
  every at in 0..stock.size {
    if at < count {
      stock[at] + bought_by(found, advice.day_of(batches, at)) >= 0
    }
  }
}

// What to buy so that no batch is short, given the stock after each. Returns none if the part has
// no `cover_days`, or any of the purchases can't be made.
pub fn needs(stock: [Int], batches: [Planned], terms: Terms, today: Date) -> List<Need>? {
  require stock.size == batches.size
  spec is_in_order = advice.are_by_date(batches)
  claim if is_in_order and result is some(found) {
    are_needed(found, stock, batches, terms, today)
      and are_enough(found, stock, batches, stock.size)
  }

  // It gives up only if some batch's whole shortage couldn't be ordered for its day.
  claim if result is none and terms.cover_days is not none {
    any at in 0..stock.size {
      stock[at] < 0 and not advice.can_order(-stock[at], batches[at].batch.date, terms, today)
    }
  }

  cover_days = try terms.cover_days
  var found = List<Need>(), bought = 0
  for at, level in stock {
    invariant bought == found.sum(need => Int(need.quantity)) and bought >= 0
    invariant if is_in_order { are_enough(found, stock, batches, at) }

    // The next purchase is for a later day than all of these, so it leaves each of them needed.
    invariant if is_in_order { are_needed(found, stock, batches, terms, today) }
    invariant if is_in_order {
      every need in found {
        every other in 0..stock.size {
          day = advice.day_of(batches, other)
          (if other >= at { need.date.day_number() <= day })
            and if day <= need.date.day_number() { stock[other] + bought >= 0 }
        }
      }
    }

    if level + bought >= 0 { continue }
    date = batches[at].batch.date
    missing = -lowest_before(stock, batches, at, date.day_number() + cover_days) - bought
    quantity = try quantity_for(missing, date, terms, today)
    prove if is_in_order {
      every need in found { need.date.day_number() < date.day_number() }
    }

    proof if is_in_order {
      one_more(found, Need { date, quantity }, stock, batches, terms, today)
    }

    found.push(Need { date, quantity })
    bought += quantity
  }

  found
}

proof fn one_more(
  found: [Need],
  next: Need,
  stock: [Int],
  batches: [Planned],
  terms: Terms,
  today: Date,
) {
  spec bought = found.sum(need => Int(need.quantity))

  require are_needed(found, stock, batches, terms, today)
  require every need in found { need.date.day_number() < next.date.day_number() }
  require advice.is_needed(next.quantity, next.date, bought, stock, batches, terms)
  require advice.arrives(today.day_number(), next.date, terms)

  claim are_needed(found + [next], stock, batches, terms, today)

  prove every day: Int {
    bought_by(found + [next], day)
      == bought_by(found, day) + if next.date.day_number() <= day { Int(next.quantity) } else { 0 }
  }
}

// The lowest stock from the batch at position `first` until the day with the number `end`.
fn lowest_before(stock: [Int], batches: [Planned], first: Size, end: Int) -> Int {
  require first < stock.size, stock.size == batches.size
  claim result <= stock[first]
  claim any at in first..stock.size {
    result == stock[at] and (at == first or advice.day_of(batches, at) < end)
  }

  claim if advice.are_by_date(batches) {
    every at in first..stock.size {
      if advice.day_of(batches, at) < end { result <= stock[at] }
    }
  }

  var lowest = stock[first]
  for at in first..stock.size {
    if batches[at].batch.date.day_number() >= end { break }
    lowest = min(lowest, stock[at])
  }

  lowest
}
