import ./places { Area, Country, Postcode, PostcodePrefix }

fn zone_for(country: Country, postcode_prefix: PostcodePrefix) -> Zone {
  Zone { areas: [Area { country, postcode_prefix }], services: [] }
}

fn Shop.prefix_matched(self, country: Country, postcode: Postcode) -> Text? {
  (try @zone_at(Place { country, postcode })).areas[0].postcode_prefix
}

test "a place is in the zone with the longest prefix of its postcode" {
  var shop = Shop {}
  shop.zones.put("mainland", zone_for("GB", ""))
  shop.zones.put("highlands", zone_for("GB", "IV"))
  shop.zones.put("skye", zone_for("GB", "IV51"))

  expect shop.prefix_matched("GB", "iv51 9ej") == "IV51"
  expect shop.prefix_matched("GB", "IV1 1AA") == "IV"
  expect shop.prefix_matched("GB", "N1 9GU") == ""
  expect shop.prefix_matched("FR", "IV51") is none
}
