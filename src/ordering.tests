// Purchasing's steps, for the scenes of any factory.
import json { Json }
import time { Date }
import server/scenarios { Reply }
import ./examples { days_from_today }
import ./factory { Terms }
import ./scenes { Team, ok }

pub fn set_terms(team: Team, part: Str, terms: Terms) {
  ok(team.purchasing.put("/parts/{part}", json.encode(terms)))
}

pub data SeenOrder is Json {
  code: Text,
  part: Text,
  date: Date,
  quantity: Int,
  new_purchase_for: Text?,
  order_by: Date,
  is_late: Bool,
}

pub fn orders(team: Team) -> List<SeenOrder> {
  json.decode<List<SeenOrder>>(team.purchasing.get("/orders").json_at("items"))
}

// The day and quantity of each order of NEW.
pub fn orders_of_new(team: Team) -> List<(Int, Int)> {
  orders(team)
    .filter(order => order.part == "NEW")
    .map(order => (days_from_today(order.date), order.quantity))
}

// The changeover that each new purchase among the orders is for.
pub fn buyers(team: Team) -> List<Text> { orders(team).filter_map(order => order.new_purchase_for) }

pub fn place(team: Team, order: SeenOrder) -> Reply {
  team.purchasing.post("/deliveries/{order.code}/place", "")
}

pub fn place_all_orders(team: Team) {
  for order in orders(team) { ok(place(team, order)) }
}
