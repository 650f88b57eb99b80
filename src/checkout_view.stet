// What a shopper is sent after every read or edit of her checkout.
import json { Json }
import time { Date }
import ./catalog { Code, Items, Kind, Label, Quantity }
import ./checkout { Checkout }
import ./coupons { CouponProblem }
import ./money { Cents, Price }
import ./places { Address, Place }
import ./plan { Line, LineProblem }
import ./processor { Card }
import ./quote { Quote }
import ./review { Review }
import ./splitting { Load, Source }
import ./steps { Reason, Status, Step }
import ./zones { Days }

pub data CheckoutView {
  next_step: Step?,
  steps: List<StepView>,
  cart: List<LineView>,
  address: Address?,
  shipments: List<ShipmentView>,
  birth_date: Date?,
  payment: PaymentView?,
  coupon: Code?,
  coupon_problem: CouponProblem?,
  quote: Quote?,
  confirmed_total_cents: Cents?,
}

pub CheckoutView is Json { writes_null = true }

pub data StepView is Json { step: Step, status: Text, reason: Reason? = none }

pub data LineView is Json {
  sku: Code,
  name: Label,
  kind: Kind,
  quantity: Quantity,
  price_cents: Price,
  problem: LineProblem?,
}

pub data ShipmentView is Json {
  id: Text,
  warehouse: Code,
  kind: Kind,
  items: Items,
  options: List<OptionView>,
  method: Code?,
}

pub data OptionView is Json { method: Code, days: Days, price_cents: Int }

pub data PaymentView is Json { card: Card, billing: Place }

pub fn view_of(checkout: Checkout, review: Review) -> CheckoutView {
  CheckoutView {
    next_step: review.next_step(),
    steps: Step.all.filter_map(step => step_view(step, review.status(step))),
    cart: review.plan.lines.map(line_view),
    address: checkout.address,
    shipments: review.plan.loads.map(shipment_view),
    birth_date: checkout.birth_date,
    payment: checkout.payment.map(payment => PaymentView {
      card: payment.card,
      billing: payment.billing,
    }),
    coupon: checkout.coupon,
    coupon_problem: review.coupon_problem,
    quote: review.quote,
    confirmed_total_cents: checkout.confirmed?.total_cents,
  }
}

fn step_view(step: Step, status: Status) -> StepView? {
  match status {
    :not_needed => none
    :done => StepView { step, status: "done" }
    :waiting => StepView { step, status: "waiting" }
    :open(reason) => StepView { step, status: "open", reason }
  }
}

fn line_view(line: Line) -> LineView {
  Line { sku, product, quantity, problem } = line
  LineView {
    sku,
    name: product.name,
    kind: product.kind,
    quantity,
    price_cents: product.price_cents,
    problem,
  }
}

fn shipment_view(load: Load) -> ShipmentView {
  Source { warehouse, kind, services, chosen, .. } = load.source
  options = services.map(service => {
    OptionView { method: service.method, days: service.days, price_cents: load.cost_by(service) }
  })

  ShipmentView {
    id: load.id(),
    warehouse,
    kind,
    items: load.items,
    options,
    method: chosen?.method,
  }
}
