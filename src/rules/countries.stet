// The rule about countries, wherever one is given. A row that was saved before this rule may keep
// the country that it has.
part of state

fn country_rules(before: State, after: State, edit tx: Tx) {
  in_tax_rates = after.shop.tax_rates.all_changes(before.shop.tax_rates, (country, _, rates) => {
    rates is none or is_country(country)
  })

  in_zones = after.shop.zones.all_changes(before.shop.zones, (_, _, new_zone) => {
    zone = new_zone else return true
    zone.areas.all(area => is_country(area.country))
  })

  countries_exist =
    in_tax_rates and in_zones and all_edits(before, after, answers.gives_real_countries)
  kept_countries_exist = tx.keeps_rule("a country that's entered exists", countries_exist)
  proved require kept_countries_exist
}
