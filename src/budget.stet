// How much of the server's memory the pages may have, and what each one counts for.
import ./bitmap
import ./page { Page }
import ./printer { BandRows }

// The bytes that all pages in progress share. A page has to fit in both.
pub data Budget {
  allowance: Size,  // what the operator gives them
  capacity: Size,   // what the process can hold
}

// The runtime begins to end connections at three quarters of the process's limit. Pages get half of
// the limit, which leaves a quarter for the connections themselves.
pub fn Budget.new(allowance: Size, process_limit: Size?) -> Budget {
  Budget { allowance, capacity: (process_limit else Size.largest()) / 2 }
}

// What a page takes of the allowance. This covers the bitmap, a reduced copy, the frames, and the
// records of a band for each row.
pub fn charge(page: Page) -> Size { page.height * (3 * bitmap.row_size_for(page.width) + 256) }

// What a page takes of the capacity. On a short page, the copies of the band that's being encoded,
// or a photo's skylines, can outweigh all the rest.
pub fn peak(page: Page, band_rows: BandRows) -> Size {
  band_size = min(band_rows, page.height) * bitmap.row_size_for(page.width)
  charge(page) + 8 * band_size + 16 * page.width
}
