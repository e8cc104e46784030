// A model of --decimals, which rounds another model's CSV digit by digit, as a person would. It
// leaves every other cell alone, and shares no code with the program.
import ./model { with_point }

// The digits that are kept, read as a whole number, and those that are dropped.
data CutNumber { kept: i128, dropped: Text }

fn CutNumber.new(cell: Str, places: Int) -> CutNumber {
  (whole, fraction) = cell.cut('.')
  digits = (fraction else "").pad_end(places + 1, '0')
  CutNumber { kept: i128.parse("{whole}{digits[..places]}"), dropped: digits[places..] }
}

fn CutNumber.nearest(self) -> i128 {
  if @dropped[0] >= '5' { @kept + 1 } else { @kept }
}

fn CutNumber.upward(self) -> i128 {
  if @dropped.bytes.any(digit => digit != '0') { @kept + 1 } else { @kept }
}

// Returns the numbers for the columns value, low and high.
fn rounded_numbers(cells: [Str], places: Int) -> List<i128?> {
  match cells[4] {
    "exact" => [CutNumber(cells[5], places).nearest(), none, none]
    "above" => [none, CutNumber(cells[6], places).nearest(), none]
    "below" => {
      high = CutNumber(cells[7], places)
      [none, none, max(high.nearest(), 1)]
    }
    "range" => {
      (low, high) = (CutNumber(cells[6], places), CutNumber(cells[7], places))
      if low.nearest() == high.nearest() { return [none, low.kept, high.upward()] }
      [none, low.nearest(), high.nearest()]
    }
    else => [none, none, none]
  }
}

pub fn round_csv(csv: Str, places: Int) -> Text {
  var rounded = "{csv.lines()[0]}\n"
  for line in csv.lines()[1..] {
    cells = line.split(',').list()
    numbers = rounded_numbers(cells, places)
    texts = numbers.map(number => number.map(units => with_point(units, places)) else "")
    rounded += "{cells[..5].join(",")},{texts.join(",")},{cells[8..].join(",")}\n"
  }

  rounded
}
