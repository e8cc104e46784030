import ./factor_file

const sample_factors: Str = embed "../example/factors.csv"

fn records_of(text: Str) -> List<Record> {
  diary.convert(text, factor_file.parse(sample_factors), kits: none)
}

fn rows(text: Str) -> List<Text> {
  to_csv(records_of(text), has_kits: false, decimals: none).lines().map(line => Text(line))
}

fn row_for(reading: Str) -> Text { rows("2027-01-03 Reef\n  {reading}")[1] }

test "an empty diary has just the header" {
  expect rows("") == ["line,date,tank,test,kind,value,low,high,unit,problem,original"]
}

test "each kind of value fills its own columns" {
  expect row_for("NO3-N 2 ppm") == "2,2027-01-03,Reef,NO3,exact,8.854,,,mg/L,,NO3-N 2 ppm"
  expect row_for("NO3-N <2 ppm") == "2,2027-01-03,Reef,NO3,below,,,8.854,mg/L,,NO3-N <2 ppm"
  expect row_for("NO3-N >2 ppm") == "2,2027-01-03,Reef,NO3,above,,8.854,,mg/L,,NO3-N >2 ppm"
  expect row_for("NO3-N 0-2 ppm") == "2,2027-01-03,Reef,NO3,range,,0,8.854,mg/L,,NO3-N 0-2 ppm"
}

test "the smallest bound isn't printed as zero" {
  expect row_for("PO4 <0.000000001 ppb").contains(",below,,,0.000000000001,mg/L,")
}

test "an unconverted reading appears only as it was written" {
  expect row_for("nitrate <5 ppm") == "2,2027-01-03,Reef,,,,,,,unclear_basis,nitrate <5 ppm"
  expect rows(" pH 7")[1] == "1,,,,,,,,,no_heading,pH 7"
}

test "each problem is explained in its own words" {
  cases = [
    (" 2027-01-03", "expected a date"),
    ("2027-01-03 Reef", "this heading has no indented readings"),
    (" pH 7", "this reading isn't under a valid date"),
    (" Ca 400 ppm", "the table has no factor"),
    (" <5 ppm", "expected a label"),
    (" NO3 ND", "expected a value"),
    (" NO3 5 ppm N", "expected only a unit"),
    (" NO3 9000000001 ppm", "expected a number"),
    (" NO3 <0 ppm", "a detection limit"),
    (" NO3 10-5 ppm", "a range has to go"),
  ]
  (line, start) = each(cases)
  records = records_of(line)
  expect records[0].outcome is :reported(problem) and explain(problem).starts_with(start)
}

test "a tank's name can't break a row, or run as a formula" {
  expect rows("2027-01-03 Ann's \"big\" one, left\n pH 7")[1]
    == `2,2027-01-03,"Ann's ""big"" one, left",pH,exact,7,,,,,pH 7`
  expect csv.rows(rows("2027-01-03 =1+1\n pH 7")[1], ',')[0][2] == "'=1+1"
}

fn cells_read_back(text: Str) -> List<Text> { csv.rows(rows(text)[1], ',')[0] }

test "a cell's own ' gets another, where it could pass for a mark" {
  expect cells_read_back("2027-01-03 '57 Chevy\n pH 7")[2] == "''57 Chevy"
  expect cells_read_back("2027-01-03 'Reef\n pH 7")[2] == "'Reef"
}

test "a - after a tab gets a ', unless just a number follows it" {
  expect cells_read_back("2027-01-03 Reef\n NO3\t10\t-\t20\tppm")[4..]
    == ["range", "", "10", "20", "mg/L", "", "NO3\t10\t'-\t20\tppm"]
  expect cells_read_back("2027-01-03 Reef\n pH\t7\t-8")[10] == "pH\t7\t-8"
}
