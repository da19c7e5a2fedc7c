// Gathers the saved tables into a Plan. Each step is proved to agree with faithful.stet.
part of state

pub fn State.plan(self) -> Plan {
  claim faithful.is_plan_of(result, self)

  batches = @planned_batches()
  Plan {
    parts: @parts.all().to_map(),
    modules: @modules.all().to_map(),
    contracts: @contracts.all().to_map(),
    deliveries: @deliveries.all().to_list(),
    approved: @approved_among(batches),
    batches,
  }
}

// This sorts them itself, since a proof doesn't know that the index gives each batch just once.
pub fn State.planned_batches(self) -> List<Planned> {
  claim faithful.has_batches(result, self)

  batches = @batches.all().to_list().map(((code, batch)) => Planned { code, batch })
  sorting.by_date_then_code(batches, planned => planned.batch.date, planned => planned.code)
}

fn State.approved_among(self, batches: [Planned]) -> List<Scheduled> {
  claim faithful.has_approved(result, batches, self)

  @with_status(:approved).map(((id, row)) => @scheduled(id, row, start_of(row, batches)))
}

// If its batch is gone, it starts past the end, which safety.stet reports as a breach.
fn start_of(row: Changeover, batches: [Planned]) -> Size {
  claim faithful.is_start_of(result, row, batches)

  batches.find_where(planned => row.proposal?.choice.batch == planned.code) else batches.size
}

fn State.scheduled(self, id: Str, row: Changeover, start: Size) -> Scheduled {
  claim faithful.describes(result, self, id, row) and result.start == start

  Scheduled {
    id,
    start,
    changes: row.changes,
    after: @still_to_follow(row),
    answers: @answers_to(id),
    lots: @lots_for(id),
  }
}

// What the comparison of a changeover's starts has to know of it.
pub fn State.candidate(self, id: Str, row: Changeover) -> Candidate {
  claim faithful.is_candidate(result, self, id, row)

  Candidate {
    changes: row.changes,
    after: @still_to_follow(row),
    answers: @answers_to(id),
    lots: @lots_for(id),
    old_parts_with_buyer: buyers.of(self, row.old_parts()).keys(),
  }
}

// The changeovers that one depends on, and that haven't begun.
fn State.still_to_follow(self, row: Changeover) -> List<Text> {
  claim faithful.are_still_to_follow(result, self, row)

  row.after.filter_map(earlier => {
    if @changeovers.get(earlier)?.status == :begun { none } else { "{earlier}" }
  })
}

// Each customer's answer to a changeover.
pub fn State.answers_to(self, id: Str) -> Map<Text, Answer> {
  claim faithful.are_answers_to(result, self, id)

  Map.of(@answers.all().under(id).to_list(), (((_, customer), answer)) => (customer, answer))
}

// The lot that each customer was last sent for a changeover.
pub fn State.lots_for(self, id: Str) -> Map<Text, Lot> {
  claim faithful.are_lots_for(result, self, id)

  Map.of(@samples.all().under(id).to_list(), (((_, customer), lot)) => (customer, lot))
}
