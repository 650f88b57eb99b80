// The steps of a checkout, and the rule for each.
import json { Json }
import ./plan { Line }

// In the order that a shopper is led through them.
pub type Step = cart
pub Step is Json

pub type Reason = cart_is_empty | item_unavailable
pub Reason is Json

// A step is `waiting` if it can't be judged until an earlier one is done.
pub type Status = not_needed | done | waiting | open(Reason)

pub fn cart_status(lines: [Line]) -> Status {
  if lines.is_empty() { return :open(:cart_is_empty) }
  if lines.any(line => line.problem is not none) { :open(:item_unavailable) } else { :done }
}
