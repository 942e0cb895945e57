// Lemmas about price bands.
part of catalog_file

// No two bands begin at the same price, and a name begins with that price.
proof fn band_names_differ(starts: BandStarts, lower: Int, higher: Int) {
  require 0 <= lower < higher <= starts.size
  claim band_name(starts, lower) != band_name(starts, higher)

  starts_rise(starts, lower, higher)
  name_begins_with_price(starts, lower)
  name_begins_with_price(starts, higher)
  distinct_ints_print_differently(starts.get(lower - 1) else 0, starts[higher - 1])
}

proof fn starts_rise(starts: BandStarts, lower: Int, higher: Int) {
  require 0 <= lower < higher <= starts.size
  claim (starts.get(lower - 1) else 0) < starts[higher - 1]

  if lower + 1 < higher { starts_rise(starts, lower, higher - 1) }
}

spec fn leading_digits(name: [u8]) -> [u8] {
  name[..name.find_where(byte => byte < '0') else name.size]
}

proof fn name_begins_with_price(starts: [Cents], band: Int) {
  claim leading_digits(band_name(starts, band)) == signed_decimal(starts.get(band - 1) else 0)

  spec digits = signed_decimal(starts.get(band - 1) else 0)
  spec name = band_name(starts, band)
  prove every byte in digits { byte >= '0' }
  prove name[..digits.size] == digits and name.size > digits.size and name[digits.size] < '0'
  prove name.find_where(byte => byte < '0') == digits.size
}
