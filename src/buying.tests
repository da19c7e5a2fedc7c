import ./examples { batch, day, swap }

const terms = Terms { unit_cost: 5, lead_days: 10, pack_size: 40, cover_days: 30 }

// Each pair is a batch's day and the stock after it. So is each of the result's, with a quantity.
fn bought(levels: [(Int, Int)], given: Terms = terms) -> List<(Int, Int)>? {
  batches = levels.map(((on, _)) => batch("B", "TH", on, 1, "ACME"))
  found = try needs(levels.map(((_, level)) => level), batches, given, day(0))
  found.map(need => (need.date.day_number() - day(0).day_number(), Int(need.quantity)))
}

test "a purchase lasts for the days of cover, counting its own" {
  expect bought([(10, -40), (39, -80), (40, -120)]) == [(10, 80), (40, 40)]
  expect bought([(10, 5), (10, -1), (10, -41), (11, -81)], Terms { ..terms, cover_days: 1 })
    == [(10, 80), (11, 40)]
}

test "it covers the deepest shortage in those days, and what's left of a pack is used later" {
  expect bought([(10, -1), (20, -90), (30, 500), (50, -120), (70, -121)]) == [(10, 120), (70, 40)]
}

test "nothing is bought unless a batch is short" {
  expect bought([]) == [] and bought([(-5, 0), (10, 0)]) == []
}

test "none is made if one is too late or too large, or the part has no days of cover" {
  expect bought([(9, -1), (50, -99)]) is none
  expect bought([(10, -1)], Terms { ..terms, last_order_date: day(-1) }) is none
  expect bought([(10, -1)], Terms { ..terms, last_order_date: day(0) }) == [(10, 40)]
  expect bought([(10, -1)], Terms { ..terms, cover_days: none }) is none
  expect bought([(10, -1), (50, -1_000_000_041)]) is none
  expect bought([(10, -1), (50, -1_000_000_040)]) == [(10, 40), (50, 1_000_000_000)]
}

test "the days of cover may run past the last date" {
  last = Date { year: 9999, month: 12, day: 31 }.day_number() - day(0).day_number()
  expect bought([(last - 1, -1), (last, -41)]) == [(last - 1, 80)]
}

test "a part is bought as new only if it's added, isn't removed and has days of cover" {
  changes = [swap("TH", "OLD", "NEW"), swap("PR", "CHIP", "OLD")]
  expect ["OLD", "NEW", "CHIP", "X"].filter(part => may_buy_as_new(changes, part, terms)) == ["NEW"]
  expect not may_buy_as_new(changes, "NEW", Terms { ..terms, cover_days: none })
}
