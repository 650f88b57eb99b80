// The steps of a checkout, and the rule for each.
import json { Json }
import time { Date }
import ./catalog { Age }
import ./checkout { Deliveries, Payment }
import ./plan { Line, Plan }
import ./places { Address }
import ./quote { Quote }

// In the order that a shopper is led through them.
pub type Step = cart | address | delivery | age | payment | confirmation
pub Step is Json

pub type Reason =
  | cart_is_empty
  | item_unavailable
  | unanswered
  | bad_postcode
  | no_delivery_there
  | method_not_offered
  | too_young
  | card_declined
  | order_changed

pub Reason is Json

// A step is `waiting` if it can't be judged until an earlier one is done.
pub type Status = not_needed | done | waiting | open(Reason)

pub fn cart_status(lines: [Line]) -> Status {
  if lines.is_empty() { return :open(:cart_is_empty) }
  if lines.any(line => line.problem is not none) { :open(:item_unavailable) } else { :done }
}

pub fn address_status(plan: Plan, address: Address?) -> Status {
  if not plan.has_goods_to_ship() { return :not_needed }
  place = address?.place() else return :open(:unanswered)
  if place.has_bad_postcode() { return :open(:bad_postcode) }
  if plan.services.is_empty() { :open(:no_delivery_there) } else { :done }
}

pub fn delivery_status(plan: Plan, deliveries: Deliveries) -> Status {
  if not plan.has_goods_to_ship() { return :not_needed }
  if plan.loads.is_empty() { return :waiting }
  unsettled = plan.loads.first_where(load => load.source.chosen is none) else return :done
  :open(if deliveries.has(unsettled.id()) { :method_not_offered } else { :unanswered })
}

pub fn age_status(lines: [Line], birth_date: Date?, today: Date) -> Status {
  // She's asked only if something has an age limit, and passes only if she meets every limit.
  claim (result is :not_needed) == every line in lines { line.product.minimum_age == 0 }
  claim (result is :done)
    == (result is not :not_needed
      and birth_date is some(born)
      and every line in lines { line.product.minimum_age <= age_on(born, today) })

  if lines.all(line => line.product.minimum_age == 0) { return :not_needed }
  born = birth_date else return :open(:unanswered)
  if lines.all(line => has_reached(line.product.minimum_age, born, today)) {
    :done
  } else {
    :open(:too_young)
  }
}

fn has_reached(age: Age, born: Date, today: Date) -> Bool {
  (today.year, today.month, today.day) >= (born.year + age, born.month, born.day)
}

pub spec fn age_on(born: Date, today: Date) -> Int {
  is_before_birthday =
    today.month < born.month or (today.month == born.month and today.day < born.day)
  today.year - born.year - if is_before_birthday { 1 } else { 0 }
}

pub fn payment_status(lines: [Line], quote: Quote?, payment: Payment?) -> Status {
  if lines.is_empty() or quote?.total_cents == 0 { return :not_needed }
  match payment {
    some(given) => if given.was_declined { :open(:card_declined) } else { :done }
    // Until there's a quote, the order may turn out to be free.
    none => if quote is none { :waiting } else { :open(:unanswered) }
  }
}

pub fn confirmation_status(lines: [Line], quote: Quote?, confirmed: Quote?) -> Status {
  if lines.is_empty() { return :not_needed }
  if quote is none { return :waiting }
  if confirmed is none { return :open(:unanswered) }
  if confirmed == quote { :done } else { :open(:order_changed) }
}
