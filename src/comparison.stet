// Compares the batches at which a changeover could start. It only advises: safety.stet decides
// whether a start can be approved.
import format { Flat }
import json { Json }
import time { Date }
import ./advice
import ./changeover { alters, extra_per_module }
import ./factory { Code, Terms, Yuan }
import ./plan { Candidate, Plan }
import ./supply { Outcome, Purchase, Scrap, Shortfall, Supply }

// What purchasing and quality sign for, and the planner is given. `new_purchases` can be long, and
// is Frozen because each edit reads every proposal that's in play. Its cost isn't in
// `purchase_cost`.
pub data Choice is Json {
  batch: Text,
  date: Date,
  final_purchases: List<Purchase> = [],
  new_purchases: Frozen<List<Purchase>> = Frozen.of([]),
  purchase_cost: Yuan = 0,
  scrap: List<Scrap> = [],
  scrap_value: Yuan = 0,
}

pub data Place { module: Code, part: Code }

// What rules a start out.
// - `late_orders`: the codes of the late, unplaced orders of each part that's short without them.
// - `refused_by`: customers who've said no, or not so soon, and who would get a changed batch.
// - `must_follow`: the changeovers that it depends on, and that aren't approved to start by then.
// - `misfits`: where it would remove a part that isn't there, or add too many.
pub data Obstacles is Json {
  shortages: List<Shortfall> = [],
  late_orders: List<Text> = [],
  refused_by: List<Text> = [],
  must_follow: List<Text> = [],
  misfits: List<Place> = [],
}

// `awaits` has the customers who haven't yet given the consent that this start needs.
pub data Start { choice: Choice, obstacles: Obstacles, awaits: List<Text> }

pub fn Start.is_possible(self) -> Bool {
  claim result == advice.has_no_obstacle(self)

  @obstacles == Obstacles {}
}

// All that doesn't depend on the starting batch. Each Map has the position of the last batch that
// has that trouble, since a start at or before it has it too.
pub type Comparison {
  pub readonly plan: read Plan,
  pub readonly candidate: read Candidate,
  pub readonly today: Date,
  supplies: List<Supply> = [],
  last_refused: Map<Text, Int> = Map(),
  last_without_consent: Map<Text, Int> = Map(),
  last_misfit: Map<Place, Int> = Map(),
}
  claim @plan.batches.is_empty() or are_supplies_for(@supplies, @plan, @candidate, @today)

// There's one for each part that the changeover removes or adds.
spec fn are_supplies_for(
  supplies: [Supply],
  plan: Plan,
  candidate: Candidate,
  today: Date,
) -> Bool {
  (every stock in supplies { stock.is_for(plan, candidate, today) })
    and supplies.all_distinct(stock => stock.part)
    and every part: Text {
      advice.is_changed(candidate, part) == any stock in supplies { stock.part == part }
    }
}

fn supplies_for(plan: Plan, candidate: Candidate, today: Date) -> List<Supply> {
  claim are_supplies_for(result, plan, candidate, today)

  parts = changed_parts(candidate)
  parts.map(part => Supply(plan, candidate, part, today))
}

fn changed_parts(candidate: Candidate) -> List<Code> {
  claim result.all_distinct(part => part)
  claim every part: Text {
    advice.is_changed(candidate, part) == any found in result { found == part }
  }

  var parts = List<Code>()
  for change in candidate.changes {
    if change.remove is some(fitting) { parts.push_unique(fitting.part) }
    if change.add is some(fitting) { parts.push_unique(fitting.part) }
  }

  parts
}

pub fn Comparison.new(plan: Plan, candidate: Candidate, today: Date) -> Comparison {
  claim identical(result.plan, plan)
    and identical(result.candidate, candidate)
    and result.today == today

  if plan.batches.is_empty() { return Comparison { plan, candidate, today } }

  var comparison = Comparison {
    plan,
    candidate,
    today,
    supplies: supplies_for(plan, candidate, today),
  }

  for change in candidate.changes {
    for part in change.parts() {
      place = Place { module: change.module, part }
      if last_misfit(plan, candidate, place) is some(at) { comparison.last_misfit[place] = at }
    }
  }

  for at, planned in plan.batches {
    if not alters(candidate.changes, planned.batch.module) { continue }
    for customer in planned.batch.customers {
      if plan.may_assign(planned.batch, customer, candidate.answers, candidate.lots) { continue }
      comparison.last_without_consent[customer] = at
      if candidate.answers.get(customer) is some(answer) and answer.refuses(planned.batch) {
        comparison.last_refused[customer] = at
      }
    }
  }

  comparison
}

// A module's parts stay the same between the starts of its changeovers, so it's enough to look just
// before each of those, and at the end.
fn last_misfit(plan: Plan, candidate: Candidate, place: Place) -> Int? {
  extra = extra_per_module(candidate.changes, place.module, place.part)
  others =
    plan.approved.filter(other => extra_per_module(other.changes, place.module, place.part) != 0)
  ends = others.map(other => other.start - 1) + [plan.batches.size - 1]
  ends
    .filter(at => {
      not (0 <= plan.per_module(place.module, place.part, at) + extra <= factory.max_per_module)
    })
    .max()
}

// What it would mean to start with the batch at position `at`.
pub fn Comparison.start_at(self, at: Size) -> Start {
  claim if succeeds {
    advice.has_right_figures(result, @plan, @candidate, at, @today)
  }

  claim if succeeds {
    advice.are_late_orders(result.obstacles.late_orders, @plan, @candidate, at, @today)
  }

  claim if succeeds and advice.are_by_date(@plan.batches) {
    advice.has_right_new_purchases(
      result.choice.new_purchases.value, result.obstacles.shortages, @plan, @candidate, at, @today,
    )
  }

  var start = @outline_at(at)
  start.choice.new_purchases = Frozen.of(@new_purchases_at(at, start.obstacles.shortages))
  start
}

fn Comparison.new_purchases_at(self, at: Size, shortages: [Shortfall]) -> List<Purchase> {
  require at < @plan.batches.size
  claim if succeeds and advice.are_by_date(@plan.batches) {
    advice.has_right_new_purchases(result, shortages, @plan, @candidate, at, @today)
  }

  var purchases = List<Purchase>()
  for done, stock in @supplies {
    invariant every part: Text {
      if any earlier in @supplies[..done] { earlier.part == part } {
        is_reported = any found in shortages { found.part == part }
        if advice.are_by_date(@plan.batches) {
          advice.buys_new_part(purchases, is_reported, @plan, @candidate, at, part, @today)
        }
      } else {
        every purchase in purchases { purchase.part != part }
      }
    }

    if shortages.any(shortfall => shortfall.part == stock.part) { continue }
    more = stock.new_purchases(@plan, at, @today)
    prove every earlier in @supplies[..done] { earlier.part != stock.part }
    prove every part: Text, is_reported: Bool {
      own = if part == stock.part { more } else { purchases }
      if advice.buys_new_part(own, is_reported, @plan, @candidate, at, part, @today) {
        advice.buys_new_part(purchases + more, is_reported, @plan, @candidate, at, part, @today)
      }
    } by {
      own = if part == stock.part { more } else { purchases }
      advice.same_new_purchases(
        own,
        purchases + more,
        is_reported,
        @plan,
        @candidate,
        at,
        part,
        @today,
      )
    }

    purchases.append(more)
  }

  purchases.sort_by(purchase => (purchase.needed_by, purchase.part[..]))
  purchases
}

// A start without its new purchases. They don't alter its rank, and listing them for every start
// could take minutes.
fn Comparison.outline_at(self, at: Size) -> Start {
  claim if succeeds {
    advice.has_right_figures(result, @plan, @candidate, at, @today)
  }

  claim if succeeds {
    advice.are_late_orders(result.obstacles.late_orders, @plan, @candidate, at, @today)
  }

  first = @plan.batches[at]
  var choice = Choice { batch: first.code, date: first.batch.date }
  var obstacles = Obstacles {
    late_orders: @late_orders_at(at),
    must_follow: @candidate.after.filter(id => not @plan.has_started(id, at)).map(id => "{id}"),
    misfits: @last_misfit.filter_map((place, last) => if last >= at { place } else { none }),
  }

  for done, stock in @supplies {
    invariant every part: Text {
      if any earlier in @supplies[..done] { earlier.part == part } {
        advice.mentions(choice, obstacles.shortages, part) <= 1
          and advice.is_right(
            advice.outcome_in(choice, obstacles.shortages, part),
            @plan,
            @candidate,
            at,
            part,
            @today,
          )
      } else {
        advice.mentions(choice, obstacles.shortages, part) == 0
      }
    }

    outcome = stock.outcome(@plan, at, @today)
    prove every earlier in @supplies[..done] { earlier.part != stock.part }
    prove advice.is_about(outcome, stock.part)
    add_outcome(edit choice, edit obstacles.shortages, outcome)
  }

  var awaits = List<Text>()
  for customer, last in @last_without_consent {
    if @last_refused.get(customer) is some(refused) and refused >= at {
      obstacles.refused_by.push(customer)
    } else if last >= at {
      awaits.push(customer)
    }
  }

  Start { choice, obstacles, awaits }
}

fn Comparison.late_orders_at(self, at: Size) -> List<Text> {
  require at < @plan.batches.size
  claim advice.are_late_orders(result, @plan, @candidate, at, @today)

  var short = Map<Text, Terms>()
  for done, stock in @supplies {
    invariant every part: Text {
      if short.get(part) is some(terms) {
        advice.is_changed(@candidate, part)
          and @plan.parts.get(part)?.terms == terms
          and advice.is_short_without_late(@plan, @candidate, at, part, terms, @today)
      }
    }

    invariant every (_, delivery) in @plan.deliveries {
      if advice.is_needed_and_late(delivery, @plan, @candidate, at, @today)
          and any earlier in @supplies[..done] { earlier.part == delivery.part } {
        short.has(delivery.part)
      }
    }

    if stock.needs_late_orders(at) { short[stock.part] = stock.terms }
  }

  prove every (_, delivery) in @plan.deliveries {
    (short.get(delivery.part) is some(terms) and advice.is_late_order(delivery, terms, @today))
      == advice.is_needed_and_late(delivery, @plan, @candidate, at, @today)
  }

  if short.is_empty() { return [] }
  @plan.deliveries.filter_map(((code, delivery)) => {
    if delivery.is_late_order(try short.get(delivery.part), @today) { code } else { none }
  })
}

fn add_outcome(edit choice: Choice, edit shortages: List<Shortfall>, outcome: Outcome) {
  claim choice.batch == old choice.batch and choice.date == old choice.date
  claim if succeeds and advice.adds_up(old choice) { advice.adds_up(choice) }
  claim every part: Text {
    if succeeds
        and advice.is_about(outcome, part)
        and advice.mentions(old choice, old shortages, part) == 0 {
      advice.mentions(choice, shortages, part) <= 1
        and advice.outcome_in(choice, shortages, part) == outcome
    }
  }

  claim every part: Text, other: Text {
    if succeeds and advice.is_about(outcome, part) and other != part {
      advice.mentions(choice, shortages, other) == advice.mentions(old choice, old shortages, other)
        and advice.outcome_in(choice, shortages, other)
          == advice.outcome_in(old choice, old shortages, other)
    }
  }

  if outcome.shortfall is some(shortfall) { shortages.push(shortfall) }
  if outcome.purchase is some(purchase) {
    choice.final_purchases.push(purchase)
    choice.purchase_cost = add(choice.purchase_cost, purchase.cost)
  }

  if outcome.scrap is some(scrap) {
    choice.scrap.push(scrap)
    choice.scrap_value = add(choice.scrap_value, scrap.value)
  }
}

fn add(a: Yuan, b: Yuan) -> Yuan { a.checked_add(b) else fail supply.too_much_money() }

type Rank = (Bool, Int, Int, Int, Size)

fn Start.rank(self, at: Size) -> Rank {
  claim is_rank_of(result, self, at)

  units_short = @obstacles.shortages.sum(shortfall => shortfall.units)
  (not @is_possible(), units_short, @choice.scrap_value.units, @choice.purchase_cost.units, at)
}

spec fn is_rank_of(rank: Rank, start: Start, at: Int) -> Bool {
  rank.0 != advice.has_no_obstacle(start)
    and rank.1 == advice.units_short(start)
    and rank.2 == start.choice.scrap_value.units
    and rank.3 == start.choice.purchase_cost.units
    and rank.4 == at
}

// The positions of the batches that it could start with, best first. Those that are possible lead.
// Then it goes by the units short, the value scrapped, the cost of final purchases and the date.
pub fn Comparison.ranking(self) -> List<Size> {
  claim if succeeds {
    every at: Size { result.has(at) == advice.can_start_at(@plan, @candidate, at) }
  }

  claim if succeeds { result.all_distinct(at => at) }
  claim if succeeds {
    every later in 0..result.size {
      every earlier in 0..later {
        if @start_at(result[earlier]) returns better {
          if @start_at(result[later]) returns worse {
            advice.is_better(better, result[earlier], worse, result[later])
          }
        }
      }
    }
  }

  var ranks = List<Rank>()
  for at, planned in @plan.batches {
    invariant every rank in ranks {
      rank.4 < at and advice.can_start_at(@plan, @candidate, rank.4)
    }

    invariant every earlier in 0..at {
      if advice.can_start_at(@plan, @candidate, earlier) {
        any rank in ranks { rank.4 == earlier }
      }
    }

    invariant ranks.all_distinct(rank => rank.4)
    invariant every rank in ranks {
      if @start_at(rank.4) returns start { is_rank_of(rank, start, rank.4) }
    }

    if alters(@candidate.changes, planned.batch.module) { ranks.push(@outline_at(at).rank(at)) }
  }

  ranks.sort()

  ranks.map(rank => rank.4)
}

// The position of the best start, unless none is possible.
pub fn Comparison.best(self) -> Size? {
  claim if succeeds and result is some(best) {
    advice.can_start_at(@plan, @candidate, best)
      and if @start_at(best) returns chosen { advice.has_no_obstacle(chosen) }
  }

  // No start that could be made is passed over, for none or for one that scraps more.
  claim every at: Size {
    if succeeds and advice.can_start_at(@plan, @candidate, at) {
      if @start_at(at) returns other {
        if advice.has_no_obstacle(other) {
          result is some(best)
            and if @start_at(best) returns chosen {
              chosen.choice.scrap_value <= other.choice.scrap_value
                and (best == at or advice.is_better(chosen, best, other, at))
            }
        }
      }
    }
  }

  first = try @ranking().first()
  if @start_at(first).is_possible() { first } else { none }
}

// A Start as it's sent.
pub data StartReport is Json {
  choice: Flat<Choice>,
  is_possible: Bool,
  obstacles: Flat<Obstacles>,
  awaits: List<Text>,
}

pub fn Start.report(self) -> StartReport {
  StartReport {
    choice: Flat(@choice),
    is_possible: @is_possible(),
    obstacles: Flat(@obstacles),
    awaits: @awaits,
  }
}
