// The made-up archive of a ministry of land and water, which a first visit begins with.
import ./archive { Archive }
import ./listing
import ./refilling

const sample_files: Str = embed "sample.csv"

pub fn ministry() -> Archive {
  var made = Archive()
  {
    for entry in listing.read(sample_files).entries { made.add(entry) }
  } catch _ {
    panic("the sample has a mistake")
  }

  refilling.refill(edit made)
  made
}
