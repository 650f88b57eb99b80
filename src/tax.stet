// Tax rates. Prices don't include tax.
import json { Json }
import ./catalog { TaxClass }
import ./money { Percent }
import ./places { PostcodePrefix }

// With no reduced rate, reduced goods pay the standard one.
pub data TaxRate is Json {
  postcode_prefix: PostcodePrefix = "",
  standard_percent: Percent,
  reduced_percent: Percent? = none,
}

pub const untaxed = TaxRate { standard_percent: 0 }

// One country's rates.
pub type TaxRates = List<TaxRate>
  where it.size <= 1000 and Set.of(it.map(rate => rate.postcode_prefix)).size == it.size,
    "must have up to 1,000 rates, each with its own postcode prefix"

pub fn TaxRate.percent_for(self, class: TaxClass) -> Percent {
  match class {
    :standard => @standard_percent
    :reduced => @reduced_percent else @standard_percent
    :exempt => 0
  }
}
