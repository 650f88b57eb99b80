// Where things go, and the areas that zones and tax rates are set for.
import error
import json { Json }
import ./catalog { Label }

pub type Country = Text
  where it.size == 2 and it.bytes.all(byte => byte is 'A'..='Z'), "must be two capitals, such as GB"

// As a shopper writes it. It's empty in a country that has none.
pub type Postcode = Text
  where it.size <= 16
      and it.bytes.all(byte => byte.is_letter() or byte.is_digit() or byte is ' ' | '-'),
    "must be up to 16 letters, digits, spaces or hyphens"

pub type PostcodePrefix = Text
  where it.size <= 16 and it.bytes.all(byte => byte is 'A'..='Z' | '0'..='9'),
    "must be up to 16 capitals or digits"

pub data Place is Json { country: Country, postcode: Postcode }

pub data Address is Json {
  name: Label,
  street: Label,
  city: Label,
  postcode: Postcode,
  country: Country,
}

pub fn Address.place(self) -> Place { Place { country: @country, postcode: @postcode } }

// The part of a country whose postcodes match a prefix. With none, it's the whole country.
pub data Area is Json { country: Country, postcode_prefix: PostcodePrefix = "" }

// No British district is longer than four. This isn't a rule of the type, since zones and tax rates
// were once saved with such prefixes, and still have to be read.
fn is_too_long(country: Country, prefix: PostcodePrefix) -> Bool {
  // No prefix that could match is turned away.
  claim every place: Place {
    if result and place.country == country { not place.matches(prefix.bytes) }
  }

  country == "GB" and prefix.size > 4
}

// Fails with 400 if it's too long.
pub fn check_prefix(country: Country, prefix: PostcodePrefix) {
  if is_too_long(country, prefix) {
    fail error.bad_request("A GB postcode prefix has at most four characters.")
  }
}

pub spec fn Area.has(self, place: Place) -> Bool {
  @country == place.country and place.matches(@postcode_prefix.bytes)
}

// In Britain a prefix goes by the district, which is all of a postcode but its last three. It can't
// stop between two letters or two digits of that, so E1 has E1W in it, and not E14.
pub spec fn Place.matches(self, prefix: [u8]) -> Bool {
  postcode = @plain_postcode().bytes
  if @country != "GB" or prefix.is_empty() { return prefix.is_prefix_of(postcode) }
  if @has_bad_postcode() { return false }

  district = postcode[..postcode.size - 3]
  prefix.is_prefix_of(district)
    and (prefix.size == district.size
      or district[prefix.size - 1].is_digit() != district[prefix.size].is_digit())
}

// A British postcode is 5 to 7 letters and digits, ending in a digit and two letters. Other
// countries' aren't checked.
pub fn Place.has_bad_postcode(self) -> Bool {
  claim if @country == "GB" and not result { @plain_postcode().size >= 5 }

  postcode = @plain_postcode()
  @country == "GB"
    and not (5 <= postcode.size <= 7 and postcode.bytes is [.., '0'..='9', 'A'..='Z', 'A'..='Z'])
}

// In capitals, with no spaces or hyphens.
pub fn Place.plain_postcode(self) -> Text {
  @postcode.replace(" ", "").replace("-", "").upper_ascii()
}

// The prefixes of the areas that this place is in, from the narrowest to the whole country.
pub fn Place.prefixes(self) -> List<Text> {
  claim every prefix in result { @matches(prefix.bytes) }
  claim every prefix: PostcodePrefix {
    if @matches(prefix.bytes) { result.has(prefix) }
  }

  claim every j in 0..result.size {
    every i in 0..j { result[i].size > result[j].size }
  }

  if @has_bad_postcode() { return [""] }
  (postcode, is_british) = (@plain_postcode(), @country == "GB")
  longest = if is_british { postcode.size - 3 } else { postcode.size }
  var prefixes = List<Text>()
  for size in reverse 0..longest + 1 {
    invariant every prefix in prefixes { @matches(prefix.bytes) and prefix.size >= size }
    invariant every prefix: PostcodePrefix {
      if @matches(prefix.bytes) and prefix.size >= size { prefixes.has(prefix) }
    }

    stops_midway = 0 < size < longest and postcode[size - 1].is_digit() == postcode[size].is_digit()
    if not (is_british and stops_midway) { prefixes.push(postcode[..size]) }
  }

  prefixes
}

expect Place { country: "GB", postcode: " ec1a-1bb " }.prefixes() == ["EC1A", "EC1", "EC", ""]
expect Place { country: "GB", postcode: "E16" }.prefixes() == [""]
expect Place { country: "IE", postcode: " e1-6 " }.prefixes() == ["E16", "E1", "E", ""]
expect Place { country: "HK", postcode: "" }.prefixes() == [""]
