// The steps of a checkout, and the rule for each.
import json { Json }
import ./checkout { Deliveries }
import ./plan { Line, Plan }
import ./places { Address }

// In the order that a shopper is led through them.
pub type Step = cart | address | delivery
pub Step is Json

pub type Reason =
  | cart_is_empty
  | item_unavailable
  | unanswered
  | no_delivery_there
  | method_not_offered

pub Reason is Json

// A step is `waiting` if it can't be judged until an earlier one is done.
pub type Status = not_needed | done | waiting | open(Reason)

pub fn cart_status(lines: [Line]) -> Status {
  if lines.is_empty() { return :open(:cart_is_empty) }
  if lines.any(line => line.problem is not none) { :open(:item_unavailable) } else { :done }
}

pub fn address_status(plan: Plan, address: Address?) -> Status {
  if not plan.has_goods_to_ship() { return :not_needed }
  if address is none { return :open(:unanswered) }
  if plan.is_served { :done } else { :open(:no_delivery_there) }
}

pub fn delivery_status(plan: Plan, deliveries: Deliveries) -> Status {
  if not plan.has_goods_to_ship() { return :not_needed }
  if plan.loads.is_empty() { return :waiting }
  unsettled = plan.loads.first_where(load => load.source.chosen is none) else return :done
  :open(if deliveries.has(unsettled.id()) { :method_not_offered } else { :unanswered })
}
