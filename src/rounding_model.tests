// A model of --decimals, which rounds another model's CSV digit by digit, as a person would. It
// leaves every other cell alone, and shares no code with the program.
import ./model { with_point }

// The digits that are kept, read as a whole number, and those that are dropped.
data CutNumber { kept: i128, dropped: Text }

fn CutNumber.new(cell: Str, places: Int) -> CutNumber {
  (whole, fraction) = cell.cut('.')
  digits = (fraction else "").pad_end(places + 1, '0')
  CutNumber { kept: i128.parse("{whole}{digits[..places]}"), dropped: digits[places..] }
}

fn CutNumber.nearest(self) -> i128 {
  if @dropped[0] >= '5' { @kept + 1 } else { @kept }
}

fn CutNumber.upward(self) -> i128 {
  if @dropped.bytes.any(digit => digit != '0') { @kept + 1 } else { @kept }
}

type Column = value | low | high

fn round_cell(cell: Str, column: Column, places: Int) -> Text {
  if cell == "" { return "" }
  number = CutNumber(cell, places)
  if number.kept == 0 { return cell }

  digits = match column {
    :value => number.nearest()
    :low => number.kept
    :high => number.upward()
  }

  with_point(digits, places)
}

pub fn round_csv(csv: Str, places: Int) -> Text {
  var rounded = "{csv.lines()[0]}\n"
  for line in csv.lines()[1..] {
    cells = line.split(',').list()
    numbers = Column.all.map(column => round_cell(cells[5 + Int(column)], column, places))
    rounded += "{cells[..5].join(",")},{numbers.join(",")},{cells[8..].join(",")}\n"
  }

  rounded
}
