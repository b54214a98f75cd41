import csv

data WholeNumber { value: Int }

WholeNumber is csv.Csv

// Returns what a column of whole numbers, such as the stations, makes of the cell.
fn read_by_csv(cell: Str) -> Int? {
  rows = csv.decode<WholeNumber>("value\n{cell}", ',') catch _ { return none }
  rows[0].value
}

test "a number with an exponent is read just as a column of whole numbers reads it" {
  start = each("", "-") + each("", "0", "1", "012", "999999999999999")
  for decimals in ["", ".", ".0", ".25", ".250", ".0000", ".2345", ".23457", ".234570"] {
    for exponent in ["e2", "E+02", "e-1", "e+0", "e+1", "e+5", "e+006", "e+14", "e+15", "e+19"] {
      cell = start + decimals + exponent
      expect read(cell).map(value => Int(value.units))
        == read_by_csv(cell).map(whole => 100 * whole)
    }
  }
}
