// What the manager has entered. A checkout is judged against this each time that it's read.
import server/store
import ./catalog { Code, Product, StockLevel }

pub type Shop {
  // A product is taken off sale and never removed, so a cart's products are always here.
  pub products: store.Table<Code, Product> = store.Table(),
  pub stock: store.Table<(Code, Code), StockLevel> = store.Table(),  // by product and warehouse
}

pub Shop is store.Tables

pub fn Shop.stock_at(self, sku: Code, warehouse: Code) -> StockLevel {
  @stock.get((sku, warehouse)) else 0
}
