// Which countries exist. This isn't a rule of `places.Country`, since any two capitals were once
// saved as a country, and still have to be read.
import error

// The 249 two-letter codes of ISO 3166-1, and XK for Kosovo.
const listed = """
  AD AE AF AG AI AL AM AO AQ AR AS AT AU AW AX AZ BA BB BD BE BF BG BH BI BJ
  BL BM BN BO BQ BR BS BT BV BW BY BZ CA CC CD CF CG CH CI CK CL CM CN CO CR
  CU CV CW CX CY CZ DE DJ DK DM DO DZ EC EE EG EH ER ES ET FI FJ FK FM FO FR
  GA GB GD GE GF GG GH GI GL GM GN GP GQ GR GS GT GU GW GY HK HM HN HR HT HU
  ID IE IL IM IN IO IQ IR IS IT JE JM JO JP KE KG KH KI KM KN KP KR KW KY KZ
  LA LB LC LI LK LR LS LT LU LV LY MA MC MD ME MF MG MH MK ML MM MN MO MP MQ
  MR MS MT MU MV MW MX MY MZ NA NC NE NF NG NI NL NO NP NR NU NZ OM PA PE PF
  PG PH PK PL PM PN PR PS PT PW PY QA RE RO RS RU RW SA SB SC SD SE SG SH SI
  SJ SK SL SM SN SO SR SS ST SV SX SY SZ TC TD TF TG TH TJ TK TL TM TN TO TR
  TT TV TW TZ UA UG UM US UY UZ VA VC VE VG VI VN VU WF WS XK YE YT ZA ZM ZW
  """

const codes: Set<Text> = Set.of(listed.words().map(code => copy code))

pub fn is_country(code: Str) -> Bool { codes.has(code) }

expect codes.size == 250 and codes.all(code => code.size == 2)

// Fails with 400 unless it's a country's code.
pub fn check_country(code: Str) {
  claim succeeds == is_country(code)

  if is_country(code) { return }
  if code == "UK" { fail error.bad_request("UK isn't a country's code. Use GB.") }
  fail error.bad_request("A country is a two-letter code of ISO 3166-1, or XK.")
}
