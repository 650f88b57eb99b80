// What the manager has entered. A checkout is judged against this each time that it's read.
import error
import server/store
import ./catalog { Code, Product, StockLevel }
import ./coupons { Coupon }
import ./places { Country, Place }
import ./tax { TaxRate, TaxRates, untaxed }
import ./zones { Zone, ZoneIndexes }

pub type Shop {
  // A product is taken off sale and never removed, so a cart's products are always here.
  pub products: store.Table<Code, Product> = store.Table(),
  pub stock: store.Table<(Code, Code), StockLevel> = store.Table(),  // by product and warehouse
  pub zones: store.Table<Code, Zone, store.InMemory, ZoneIndexes> = store.Table(),
  pub tax_rates: store.Table<Country, TaxRates> = store.Table(),
  pub coupons: store.Table<Code, Coupon> = store.Table(),

  // These are apart from the coupons, so that editing a coupon doesn't reset its count.
  pub coupon_uses: store.Table<Code, Size> = store.Table(),

  // How often each code has been deleted, which tells a coupon from an earlier one with its code.
  pub coupon_deletions: store.Table<Code, Size> = store.Table(),
}

pub Shop is store.Tables

pub fn Shop.product(self, sku: Code) -> Product {
  @products.get(sku) else panic("a product that was put in a cart is never removed")
}

pub fn Shop.total_stock(self, sku: Code) -> Int { @stock.all().under(sku).values().sum() }

pub fn Shop.stock_at(self, sku: Code, warehouse: Code) -> StockLevel {
  @stock.get((sku, warehouse)) else 0
}

// What the stock would be with these units added. Fails with 409 if that's too much.
pub fn Shop.stock_plus(self, sku: Code, warehouse: Code, units: StockLevel) -> StockLevel {
  StockLevel.of(@stock_at(sku, warehouse) + units)
    else fail error.conflict("That's more than a warehouse can hold.", code: "too_much_stock")
}

pub fn Shop.uses_of(self, coupon: Code) -> Size { @coupon_uses.get(coupon) else 0 }

pub fn Shop.deletions_of(self, coupon: Code) -> Size { @coupon_deletions.get(coupon) else 0 }

// The zone with the narrowest area that has this place in it.
pub fn Shop.zone_at(self, place: Place) -> Zone? {
  claim if result is some(zone) { @is_zone_for(place, zone) } else { @has_no_area_for(place, 0) }

  prefixes = place.prefixes()
  for at, prefix in prefixes {
    invariant every id: Code {
      if @zones.row(id) is some(zone) {
        every area in zone.areas {
          not (area.has(place) and prefixes[..at].has(area.postcode_prefix))
        }
      }
    }

    if @zones.find(it => it.area, (place.country, prefix)) is some((_, zone)) { return zone }
  }

  none
}

// It's one of the shop's zones, the place is in one of its areas, and no area is narrower.
pub spec fn Shop.is_zone_for(self, place: Place, zone: Zone) -> Bool {
  (any id: Code { @zones.row(id) is some(stored) and identical(stored, zone) })
    and any area in zone.areas {
      area.has(place) and @has_no_area_for(place, area.postcode_prefix.size + 1)
    }
}

// The place is in no zone's area whose prefix has at least this size.
pub spec fn Shop.has_no_area_for(self, place: Place, least_size: Int) -> Bool {
  every id: Code {
    if @zones.row(id) is some(zone) {
      every area in zone.areas {
        not area.has(place) or area.postcode_prefix.size < least_size
      }
    }
  }
}

// The rate for the narrowest area that has this place in it.
pub fn Shop.tax_rate_at(self, place: Place) -> TaxRate {
  claim if @tax_rates.row(place.country) is some(rates)
      and (any rate in rates { place.matches(rate.postcode_prefix.bytes) }) {
    rates.has(result) and place.matches(result.postcode_prefix.bytes) and every rate in rates {
      not place.matches(rate.postcode_prefix.bytes)
        or rate.postcode_prefix.size <= result.postcode_prefix.size
    }
  } else {
    result == untaxed
  }

  rates = @tax_rates.get(place.country) else return untaxed
  for prefix in place.prefixes() {
    if rates.first_where(each => each.postcode_prefix == prefix) is some(rate) { return rate }
  }

  untaxed
}
