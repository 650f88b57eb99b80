// An order, together with what has happened to it.
import ./fulfillment { Fulfillment }
import ./quote { Order }

pub data Sale { shopper: Text, id: Text, order: Order, fulfillment: Fulfillment }
