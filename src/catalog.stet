// What the shop sells.
import json { Json }
import ./money { Price }

// The manager's name for a product, a warehouse, a zone or a delivery method.
pub type Code = Text
  where 1 <= it.size <= 40 and it.bytes.all(byte => byte is 'a'..='z' | '0'..='9' | '-' | '_'),
    "must be 1 to 40 lower-case letters, digits, hyphens or underscores"

pub type Label = Text
  where not it.is_blank() and it.char_count() <= 120, "must be 1 to 120 characters"

pub type Kind = parcel | bulky | download
pub Kind is Json

pub type TaxClass = standard | reduced | exempt
pub TaxClass is Json

pub type Age = Int where 0 <= it <= 120

pub data Product is Json {
  name: Label,
  kind: Kind,
  price_cents: Price,
  tax_class: TaxClass = :standard,
  minimum_age: Age = 0,
  is_for_sale: Bool = true,
}

// What the manager sends for a product. A field that she leaves out is none.
pub data ProductEdit {
  name: Label,
  kind: Kind,
  price_cents: Price,
  tax_class: TaxClass?,
  minimum_age: Age?,
  is_for_sale: Bool?,
}

pub ProductEdit is Json { null_is_none = false }

// A field that's left out keeps its value, which in a new product is the default.
pub fn ProductEdit.applied_to(self, stored: Product?) -> Product {
  var product = stored else Product { name: @name, kind: @kind, price_cents: @price_cents }
  (product.name, product.kind, product.price_cents) = (@name, @kind, @price_cents)
  if @tax_class is some(class) { product.tax_class = class }
  if @minimum_age is some(age) { product.minimum_age = age }
  if @is_for_sale is some(is_for_sale) { product.is_for_sale = is_for_sale }
  product
}

// How many units of a product one warehouse holds.
pub type StockLevel = Int where 0 <= it <= 1_000_000_000

pub type Quantity = Int where 1 <= it <= 999

// Some units of some products, by the product's code.
pub type Items = Map<Code, Quantity>

pub fn units_of(items: Items, sku: Code) -> Int {
  claim if items.get(sku) is some(quantity) { result == quantity } else { result == 0 }

  items.get(sku) else 0
}
