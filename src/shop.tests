import ./places { Area, Country, Postcode, PostcodePrefix }

fn zone_for(country: Country, postcode_prefix: PostcodePrefix) -> Zone {
  Zone { areas: [Area { country, postcode_prefix }], services: [] }
}

fn Shop.prefix_matched(self, country: Country, postcode: Postcode) -> Text? {
  (try @zone_at(Place { country, postcode })).areas[0].postcode_prefix
}

test "a place is in the zone with the longest prefix of its postcode" {
  var shop = Shop {}
  shop.zones.put("mainland", zone_for("GB", ""))
  shop.zones.put("highlands", zone_for("GB", "IV"))
  shop.zones.put("skye", zone_for("GB", "IV51"))

  expect shop.prefix_matched("GB", "iv51 9ej") == "IV51"
  expect shop.prefix_matched("GB", "IV1 1AA") == "IV"
  expect shop.prefix_matched("GB", "N1 9GU") == ""
  expect shop.prefix_matched("FR", "IV51") is none
}

// Each of these begins like another.
type Town = e | ec | g | gu

table Number | digits: Str {
  one        | "1"
  fourteen   | "14"
  two        | "2"
  twenty     | "20"
}

data District { town: Town, number: Number, has_letter: Bool }

// How much of a district the manager names. A sector is finer than a district.
type Reach = country | town | number | district | sector

fn District.name(self, reach: Reach) -> Text {
  (town, letter) = (@town.name.upper_ascii(), if @has_letter { "W" } else { "" })
  match reach {
    :country => ""
    :town => town
    :number => "{town}{@number.digits}"
    :district => "{town}{@number.digits}{letter}"
    :sector => "{town}{@number.digits}{letter}0A"
  }
}

type Digit = Int where 0 <= it <= 4

test "a British place gets the narrowest zone and tax rate that were set for its own district" (
  home: District,
  sector: Digit,
  named: List<(District, Reach)>,
) {
  prefixes = Set.of(named.map(((district, reach)) => district.name(reach))).keys()
  var shop = Shop {}
  for i, prefix in prefixes { shop.zones.put("z{i}", zone_for("GB", prefix)) }
  shop.tax_rates.put("GB", prefixes.map(prefix => TaxRate {
    postcode_prefix: prefix,
    standard_percent: 1,
  }))

  // A district such as EC20W makes a postcode that's too long, which has only its country.
  reaches: List<Reach> = if home.name(:district).size > 4 {
    [:country]
  } else {
    [:district, :number, :town, :country]
  }

  own = reaches.map(reach => home.name(reach))
  expected = own.first_where(prefix => prefixes.has(prefix))
  written = "{home.name(:district)}{each("", " ", " - ")}{sector}AB"
  for postcode in [written.lower_ascii(), written] {
    expect shop.prefix_matched("GB", postcode) == expected
    rate = shop.tax_rate_at(Place { country: "GB", postcode })
    expect if expected is some(prefix) {
      rate != untaxed and rate.postcode_prefix == prefix
    } else {
      rate == untaxed
    }
  }
}
