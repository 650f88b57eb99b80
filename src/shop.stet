// What the manager has entered. A checkout is judged against this each time that it's read.
import server/store
import ./catalog { Code, Product }

pub type Shop {
  // A product is taken off sale and never removed, so a cart's products are always here.
  pub products: store.Table<Code, Product> = store.Table(),
}

pub Shop is store.Tables
