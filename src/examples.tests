// Plans for the tests that need no server.
import time { Date }
import ./changeover { Change, Fitting }
import ./consent { Answer, Lot }
import ./factory {
  Batch, BatchSize, Code, Contract, Delivery, Module, Part, PerModule, Requirement, Stock, Terms,
  Units,
}
import ./plan { Candidate, Plan, Planned, Scheduled }

// Day 0 is 2027-03-01.
pub fn day(number: Int) -> Date {
  Date.of(2027, 3, 1)?.plus_days(number) else panic("that's a date")
}

pub fn days_from_today(date: Date) -> Int { date.day_number() - day(0).day_number() }

// A part that costs 2 yuan, and comes in packs of 40 after 10 days.
pub fn part(stock: Stock) -> Part {
  Part { terms: Terms { unit_cost: 2, lead_days: 10, pack_size: 40 }, stock }
}

pub fn made_of(parts: [(Code, PerModule)]) -> Module {
  Module { parts: Frozen.of(Map.of_pairs(parts)) }
}

pub fn contract_for(modules: [(Code, Requirement)]) -> Contract {
  Contract { modules: Frozen.of(Map.of_pairs(modules)) }
}

pub fn batch(code: Str, module: Code, on: Int, quantity: BatchSize, customer: Code) -> Planned {
  Planned { code, batch: Batch { module, date: day(on), quantity, customers: [customer] } }
}

pub fn delivery(of: Code, on: Int, quantity: Units) -> Delivery {
  Delivery { part: of, date: day(on), quantity }
}

// The same, with a code, as a Plan has it.
pub fn expected(code: Str, of: Code, on: Int, quantity: Units) -> (Text, Delivery) {
  (code, delivery(of, on, quantity))
}

pub fn swap(module: Code, old_part: Code, new_part: Code) -> Change {
  Change {
    module,
    remove: Fitting { part: old_part, quantity: 1 },
    add: Fitting { part: new_part, quantity: 1 },
  }
}

pub fn scheduled(id: Str, start: Size, change: Change = swap("TH", "OLD", "NEW")) -> Scheduled {
  Scheduled { id, start, changes: [change], after: [], answers: Map(), lots: Map() }
}

pub fn candidate_for(change: Change = swap("TH", "OLD", "NEW")) -> Candidate {
  Candidate { changes: [change], after: [], answers: Map(), lots: Map() }
}

pub fn signed() -> Answer {
  Answer {
    agrees: true,
    samples: none,
    from: none,
    by: "ann",
    at: Moment.epoch(),
    modules: Frozen.of(["TH"]),
  }
}

pub fn lot(code: Code) -> Lot { Lot { code, is_from_earlier_release: false } }

// The same factory as in scenes.tests.
pub fn small_plan() -> Plan {
  Plan {
    parts: Map.of_pairs([("OLD", part(250)), ("NEW", part(1_000)), ("CHIP", part(1_000))]),
    modules: Map.of_pairs([("TH", made_of([("OLD", 1)])), ("PR", made_of([("CHIP", 1)]))]),
    contracts: Map.of_pairs([
      ("ACME", contract_for([("TH", :samples)])),
      ("BOLT", contract_for([("TH", :signature)])),
      ("CORE", contract_for([("TH", :notice), ("PR", :notice)])),
    ]),
    batches: [
      batch("B1", "TH", 4, 100, "CORE"),
      batch("B2", "TH", 19, 100, "ACME"),
      batch("B3", "TH", 35, 100, "BOLT"),
      batch("B4", "TH", 50, 100, "CORE"),
    ],
    deliveries: [],
    approved: [],
  }
}
