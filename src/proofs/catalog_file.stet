// Lemmas about price bands.
part of catalog_file

// No two bands begin at the same price, and a name begins with that price.
proof fn band_names_differ(starts: BandStarts, lower: Int, higher: Int) {
  require 0 <= lower < higher <= starts.size
  claim band_name(starts, lower) != band_name(starts, higher)
}
