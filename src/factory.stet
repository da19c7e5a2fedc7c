// What the factory knows about its parts, products, customers and schedule.
import json { Json }
import time { Date }
import ./advice

// The maker's own name for something, such as a part number. It's safe to put in a path.
pub type Code = Text
  where is_code(it), "must be 1 to 40 letters, digits, - _ or ., and start with a letter or digit"

const code_characters =
  ascii_set_where(c => { c is 'a'..='z' | 'A'..='Z' | '0'..='9' | '-' | '_' | '.' })

fn is_code(text: Str) -> Bool {
  1 <= text.size <= 40
    and (text[0].is_letter() or text[0].is_digit())
    and text.bytes.all(c => code_characters.has(c))
}

pub const max_units = 1_000_000_000
pub const max_per_module = 1_000

pub type Stock = Int where 0 <= it <= max_units
pub type Units = Int where 1 <= it <= max_units
pub type PerModule = Int where 1 <= it <= max_per_module
pub type LeadDays = Int where 0 <= it <= 3_650
pub type CoverDays = Int where 1 <= it <= 3_650

// It has four places because a resistor costs less than a fen.
pub type Yuan = Decimal(4)
pub type UnitCost = Yuan where 0 <= it <= 1_000_000

// How a part is bought. The supplier takes no order after `last_order_date`. `cover_days` is how
// long one order of a new part should last, and without it the part is never bought as new.
pub data Terms is Json {
  unit_cost: UnitCost,
  lead_days: LeadDays,
  pack_size: Units = 1,
  last_order_date: Date? = none,
  cover_days: CoverDays? = none,
}

// The last day to order parts that are needed by a date. It's none if that's before the first Date.
pub fn Terms.order_by(self, needed_by: Date) -> Date? {
  in_time = try needed_by.plus_days(-@lead_days)
  min(in_time, @last_order_date else in_time)
}

pub fn Terms.is_late(self, needed_by: Date, today: Date) -> Bool {
  not (@order_by(needed_by) is some(last_day) and today <= last_day)
}

pub data Part is Json { terms: Terms, stock: Stock = 0 }

// A bill of materials: how many of each part go into one module. This and a contract's list are
// Frozen because each edit of the plan gathers all of them to check it.
pub data Module is Json { parts: Frozen<Map<Code, PerModule>> }

// What a customer has to do before they're assigned a module that has been changed: nothing, sign
// for the change, or sign for it having approved samples. They go from least to most strict.
pub type Requirement = notice | signature | samples

// The modules that a customer buys, and what each requires.
pub data Contract is Json { modules: Frozen<Map<Code, Requirement>> }

pub type BatchSize = Int where 1 <= it <= 10_000_000

// A batch has to name who will get it, or nobody's consent could be checked.
pub type Customers = List<Code> where 1 <= it.size <= 20, "must name 1 to 20 customers"

// A batch takes all of its parts from stock on its date.
pub data Batch is Json { module: Code, date: Date, quantity: BatchSize, customers: Customers }

// `began` has the ids of the changeovers that began with this batch.
pub data Built is Json { batch: Batch, began: List<Text>, by: Text, at: Moment }

// The first batch of a module's revision that was built for a customer (revisions.stet).
pub data FirstBuilt { batch: Text, date: Date }

// A delivery can be used by the batches of its own day. `final_purchase_for` or `new_purchase_for`
// is the changeover that the service added it for. Such a purchase isn't placed until purchasing
// says so. What an earlier release saved is read with the default, and so is placed.
pub data Delivery is Json {
  part: Code,
  date: Date,
  quantity: Units,
  final_purchase_for: Text? = none,
  new_purchase_for: Text? = none,
  is_placed: Bool = true,
}

pub fn Delivery.is_late_order(self, terms: Terms, today: Date) -> Bool {
  claim result == advice.is_late_order(self, terms, today)

  not @is_placed and terms.is_late(@date, today)
}

// Whether it's an order that purchases worked out afresh may replace.
pub fn Delivery.is_replaceable(self, terms: Terms, today: Date) -> Bool {
  claim result == advice.is_replaceable(self, terms, today)

  @new_purchase_for is not none and not @is_placed and not terms.is_late(@date, today)
}

// The date in Shenzhen, which is 8 hours ahead of UTC all year.
pub fn date_at(now: Moment) -> Date { time.date(now + 8h) }
