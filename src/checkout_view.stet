// What a shopper is sent after every read or edit of her checkout.
import json { Json }
import ./catalog { Code, Kind, Label, Quantity }
import ./money { Price }
import ./plan { Line, LineProblem }
import ./review { Review }
import ./steps { Reason, Status, Step }

pub data CheckoutView { next_step: Step?, steps: List<StepView>, cart: List<LineView> }
pub CheckoutView is Json { writes_null = true }

pub data StepView is Json { step: Step, status: Text, reason: Reason? = none }

pub data LineView is Json {
  sku: Code,
  name: Label,
  kind: Kind,
  quantity: Quantity,
  price_cents: Price,
  problem: LineProblem?,
}

pub fn view_of(review: Review) -> CheckoutView {
  CheckoutView {
    next_step: review.next_step(),
    steps: Step.all.filter_map(step => step_view(step, review.status(step))),
    cart: review.plan.lines.map(line_view),
  }
}

fn step_view(step: Step, status: Status) -> StepView? {
  match status {
    :not_needed => none
    :done => StepView { step, status: "done" }
    :waiting => StepView { step, status: "waiting" }
    :open(reason) => StepView { step, status: "open", reason }
  }
}

fn line_view(line: Line) -> LineView {
  Line { sku, product, quantity, problem } = line
  LineView {
    sku,
    name: product.name,
    kind: product.kind,
    quantity,
    price_cents: product.price_cents,
    problem,
  }
}
