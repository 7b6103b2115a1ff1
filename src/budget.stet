// How much of the server's memory the pages may have, and what each one counts for.
import ./bitmap
import ./page { Page }
import ./printer { BandRows }

// The bytes that all pages in progress share. A page has to fit in both.
pub data Budget {
  allowance: Size,  // what the operator gives them
  capacity: Size,   // what the process can hold
}

// The runtime begins to end connections at three quarters of the process's limit. Pages get half of
// the limit, which leaves a quarter for the connections themselves.
pub fn Budget.new(allowance: Size, process_limit: Size?) -> Budget {
  Budget { allowance, capacity: (process_limit else Size.largest()) / 2 }
}

// The bytes that one page counts for.
pub data Demand {
  charge: Size,  // of the allowance
  peak: Size,    // of the capacity
}

pub fn Demand.new(page: Page, band_rows: BandRows) -> Demand {
  row_size = bitmap.row_size_for(page.width)

  // This covers the bitmap, a reduced copy, the frames, and the records of a band for each row.
  charge = page.height * (3 * row_size + 256)

  // On a short page, the copies of the band that's being encoded, or a photo's skylines, can
  // outweigh all the rest.
  band_size = min(band_rows, page.height) * row_size
  Demand { charge, peak: charge + 8 * band_size + 16 * page.width }
}
