// What a printer says about itself. Each figure is its worst case, and times are in nanoseconds.

pub const ns_per_second = 1_000_000_000
pub const max_band_rows = 1024

// A band with a multiple of this many rows covers the same strip of paper at every scale.
pub const mixed_rows_step = 8

pub type LinkSpeed = Int where 1 <= it <= 1_000_000_000_000
pub type Memory = Int where 1 <= it <= 1_000_000_000_000
pub type BandRows = Int where 1 <= it <= max_band_rows
pub type RowTime = Int where 1 <= it <= ns_per_second
pub type Cost = Int where 0 <= it <= 10 * ns_per_second
pub type Spare = Int where 0 <= it <= 20_480

pub data Printer {
  link: LinkSpeed,      // bytes per second
  round_trip_ns: Cost,  // from sending a report until the server's answer begins to arrive
  memory: Memory,       // bytes for bands, both encoded and decoded
  band_rows: BandRows,  // rows in a band at full resolution
  row_ns: RowTime,      // for the paper to move one row at full resolution
  setup_ns: Cost,       // to decode a band, before any of its bytes
  read_ns: Cost,        // for each byte of a band's frame
  raw_ns: Cost,         // for each decoded byte of a raw band
  runs_ns: Cost,        // for each decoded byte of a band of runs
  changes_ns: Cost,     // for each decoded byte of a band of changes
  mixed: Bool = false,  // whether it takes a sheet whose bands have two scales
  spare: Spare = 0,     // bands to hold at the start, beyond those that it needs
} where not mixed or band_rows % mixed_rows_step == 0
