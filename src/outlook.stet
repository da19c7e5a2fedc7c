// How the stock of one part goes, for each batch that a changeover could start with.
import ./advice
import ./changeover { extra_per_module }
import ./factory { Delivery }
import ./plan { Candidate, Plan, Planned }

// A comparison asks about each of 2,000 starts, so this has only what they share, and the stock
// for one of them is worked out as it's read.
pub type Outlook {
  unchanged: List<Int>,  // the stock after each batch, without the changeover
  left_unchanged: Int,   // the same, after the last batch and the last delivery
  // how many more the batches before each position use, if they're changed
  extra_before: List<Int>,
  pub readonly takes_more: Bool,  // Some batch would use more of the part if it were changed.
} where extra_before.size == unchanged.size + 1

// `first` is the position of the first short batch, and `units` is the most that's ever missing.
pub data Shortage { first: Size, units: Int }

// The stock after each batch, if the changeover starts with the one at position `start`.
pub spec fn Outlook.stock(self, start: Int) -> [Int] {
  range_list(0, @unchanged.size).map(at => @unchanged[at] - @extra_between(start, at + 1))
}

// The same, after the last batch and the last delivery.
pub spec fn Outlook.left(self, start: Int) -> Int {
  @left_unchanged - @extra_between(start, @unchanged.size)
}

spec fn Outlook.extra_between(self, start: Int, end: Int) -> Int {
  if 0 <= start < end <= @unchanged.size { @extra_before[end] - @extra_before[start] } else { 0 }
}

pub spec fn Outlook.is_for(self, plan: Plan, candidate: Candidate, part: Str) -> Bool {
  @takes_more == advice.is_new(plan, candidate, part) and every start in 0..plan.batches.size {
    @stock(start) == advice.levels(plan, candidate, start, part)
      and @left(start) == advice.left_over(plan, candidate, start, part)
  }
}

// Whether it's what becomes of `whole` if these deliveries don't come.
pub spec fn Outlook.is_without(
  self,
  deliveries: [Delivery],
  whole: Outlook,
  batches: [Planned],
) -> Bool {
  every start in 0..batches.size {
    @stock(start) == advice.without(deliveries, whole.stock(start), batches)
      and @left(start) == whole.left(start) - deliveries.sum(delivery => Int(delivery.quantity))
  }
}

pub fn Outlook.new(plan: Plan, candidate: Candidate, part: Str) -> Outlook {
  claim result.is_for(plan, candidate, part)

  spec count = plan.batches.size
  unchanged = plan.project(part)
  last = plan.batches.last() else panic("there's a batch to start with")
  incoming = plan.deliveries_of(part)
  after_last = incoming.sum(delivery => if delivery.date > last.batch.date {
    Int(delivery.quantity)
  } else {
    0
  })

  prove incoming.sum(delivery => Int(delivery.quantity))
    == after_last + advice.arrived_by(plan, part, last.batch.date)

  extras = plan.batches.map(planned => {
    planned.batch.quantity * extra_per_module(candidate.changes, planned.batch.module, part)
  })

  prove every at in 0..count { extras[at] == advice.extra_use(plan, candidate, part, at) }
  outlook = Outlook {
    left_unchanged: unchanged[unchanged.size - 1] + after_last,
    unchanged,
    extra_before: running_totals(extras),
    takes_more: extras.any(extra => extra > 0),
  }

  prove every start in 0..count {
    every end in 0..=count {
      outlook.extra_between(start, end)
        == advice.extra_use_before(plan, candidate, start, part, end)
    }
  } by {
    adds_up_from(extras, plan, candidate, start, part, end)
  }

  outlook
}

fn running_totals(amounts: [Int]) -> List<Int> {
  claim result.size == amounts.size + 1
  claim every end in 0..result.size { result[end] == amounts[..end].sum() }

  var totals: List<Int> = [0]
  for at, amount in amounts { totals.push(totals[at] + amount) }

  totals
}

proof fn adds_up_from(
  extras: [Int],
  plan: Plan,
  candidate: Candidate,
  start: Int,
  part: Str,
  end: Int,
) {
  require start >= 0, 0 <= end <= extras.size
  require every at in 0..extras.size { extras[at] == advice.extra_use(plan, candidate, part, at) }
  claim advice.extra_use_before(plan, candidate, start, part, end)
    == extras[..end].sum() - extras[..min(start, end)].sum()

  if end > 0 { adds_up_from(extras, plan, candidate, start, part, end - 1) }
}

pub fn Outlook.without(self, deliveries: [Delivery], batches: [Planned]) -> Outlook {
  require batches.size == @unchanged.size
  claim result.is_without(deliveries, self, batches)

  unchanged = List.filled_by(batches.size, at => {
    date = batches[at].batch.date
    @unchanged[at]
      - deliveries.sum(delivery => if delivery.date <= date { Int(delivery.quantity) } else { 0 })
  })

  prove every at in 0..batches.size {
    unchanged[at] == @unchanged[at] - advice.due_by(deliveries, advice.day_of(batches, at))
  }

  Outlook {
    unchanged,
    left_unchanged: @left_unchanged - deliveries.sum(delivery => Int(delivery.quantity)),
    extra_before: @extra_before,
    takes_more: @takes_more,
  }
}

fn Outlook.level(self, start: Size, at: Size) -> Int {
  require at < @unchanged.size
  claim result == @stock(start)[at]

  if at < start { return @unchanged[at] }
  @unchanged[at] - (@extra_before[at + 1] - @extra_before[start])
}

pub fn Outlook.levels(self, start: Size) -> List<Int> {
  claim result == @stock(start)

  List.filled_by(@unchanged.size, at => @level(start, at))
}

pub fn Outlook.left_over(self, start: Size) -> Int {
  claim result == @left(start)

  @left_unchanged - (@extra_before[@unchanged.size] - @extra_before[start])
}

// A ranking calls this for every start and part, so it doesn't build the list of `levels`.
pub fn Outlook.shortage(self, start: Size) -> Shortage? {
  spec stock = @stock(start)
  claim result?.first == stock.find_where(level => level < 0)
  claim if result is some(found) { found.units > 0 and advice.is_short_by(stock, found.units) }

  var lowest = 0, first_short: Size? = none
  for at in 0..@unchanged.size {
    invariant lowest <= 0 and every earlier in 0..at { lowest <= stock[earlier] }
    invariant lowest == 0 or any earlier in 0..at { lowest == stock[earlier] }
    invariant (first_short is none) == (lowest == 0)

    level = @level(start, at)
    if level >= lowest { continue }
    if first_short is none { first_short = at }
    lowest = level
  }

  Shortage { first: try first_short, units: -lowest }
}
