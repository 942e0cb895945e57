// The catalog as the operator writes it. README.md has an example.
import json { Json }
import ./products { Cents }

pub const max_label_size = 500

// A client has to be able to send a label back, as the end of a line.
pub type Label = Text
  where is_label(it),
    "must be 1 to 500 bytes, with no control characters and no space at either end"

pub data VariantEntry { sku: Text, price: Cents, color: Label? = none, size: Label? = none }
pub data ProductEntry { id: Text, name: Text, category: Label, variants: List<VariantEntry> }

// The prices at which one band ends and the next begins. The first band begins at 0.
pub type BandStarts = List<Cents> where is_rising(it), "must be above 0 and in rising order"

pub data CatalogFile { price_bands: BandStarts, products: List<ProductEntry> }
pub CatalogFile is Json

fn is_label(text: Str) -> Bool {
  1 <= text.size <= max_label_size
    and text.trim() == text
    and text.bytes.all(byte => byte >= ' ' and byte != 0x7f)
}

fn is_rising(starts: [Cents]) -> Bool {
  not starts.has(0) and every i in 1..starts.size { starts[i - 1] < starts[i] }
}

// Returns the position of the band that a price is in.
pub fn band_of(starts: BandStarts, price: Cents) -> Size {
  claim result <= starts.size
  claim result == 0 or starts[result - 1] <= price
  claim result == starts.size or price < starts[result]

  starts.partition_point(start => start <= price)
}

// Returns a name for each band, which gives its lowest and highest price.
pub fn band_names(starts: BandStarts) -> List<Text> {
  List.filled_by(starts.size + 1, band => {
    lowest = if band == 0 { 0 } else { starts[band - 1] }
    if starts.get(band) is some(next) { "{lowest}-{next - 1}" } else { "{lowest}+" }
  })
}
