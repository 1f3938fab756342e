// The made-up washing machine line that a first visit shows.
import ./setups { Setups }
import ./spreadsheet

const sample_csv: Str = embed "sample.csv"

pub fn washer_line() -> Setups {
  spreadsheet.read(sample_csv) catch _ { panic("the sample can't be read") }
}

expect washer_line().stations.size == 8
