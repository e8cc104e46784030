# tankcsv

If you jot down your aquarium's water tests in a text file, tankcsv turns that diary into CSV for a
spreadsheet, with each test in one unit. Some kits report nitrate as the whole ion (`NO3`), and others
count only its nitrogen (`NO3-N`), so the same water gives numbers that differ more than fourfold.
tankcsv converts each reading by its label, and reports one that doesn't say which kind it is. A reading
such as `<0.25` stays an upper bound, and `10-20` keeps both of its ends.

## Converting a diary
This is [example/diary.txt](example/diary.txt). Each entry is a date and a tank, with indented readings
under it.

    # Two tanks, and more kits than is wise.

    2027-01-03 Living room
      NO3 10-20 ppm  # between two colors
      ammonia <0.25 ppm
      pH 7.2

    2027-01-04 Reef
      nitrate 2.5 mg/L as N
      NO3-N <0.5 ppm
      KH 140 ppm
      nitrate 5 ppm  # the shop's kit

You supply the conversion factors, in a small table. Build the program, and run it on the diary with
the table in [example/factors.csv](example/factors.csv):

    stet build
    tmp/main --factors example/factors.csv example/diary.txt

It prints this CSV on standard output, which you can save by adding `> diary.csv`:

    line,date,tank,test,kind,value,low,high,unit,problem,original
    4,2027-01-03,Living room,NO3,range,,10,20,mg/L,,NO3 10-20 ppm  # between two colors
    5,2027-01-03,Living room,ammonia,below,,,0.25,mg/L,,ammonia <0.25 ppm
    6,2027-01-03,Living room,pH,exact,7.2,,,,,pH 7.2
    9,2027-01-04,Reef,NO3,exact,11.0675,,,mg/L,,nitrate 2.5 mg/L as N
    10,2027-01-04,Reef,NO3,below,,,2.2135,mg/L,,NO3-N <0.5 ppm
    11,2027-01-04,Reef,KH,exact,7.84,,,dKH,,KH 140 ppm
    12,2027-01-04,Reef,,,,,,,unclear_basis,nitrate 5 ppm  # the shop's kit

The 2.5 mg/L of nitrogen on line 9 has become 11.0675 mg/L of the ion. Line 12 doesn't say which kind of
nitrate it is, so it's left unconverted, and reported on standard error:

    tankcsv: example/diary.txt:12: unclear nitrate basis (write NO3 for the whole ion, or NO3-N for nitrogen): nitrate 5 ppm  # the shop's kit

For your own diary, copy the table and edit it to suit your kits. If you name no diary, the program
reads standard input. [FORMAT.md](FORMAT.md) defines the diary, the table, the kits and the output.

| Exit code | Means |
|-|-|
| 0 | Every reading was converted. |
| 1 | The CSV is complete, but some lines were left unconverted. Standard error lists them by number. |
| 2 | The options, the table, the kits or a file couldn't be used, and no CSV was written. |
| 3 | The output couldn't be written. |

## Kits
If your diary says just `nitrate 10` or `ammonia 0`, describe each kit once, as
[example/kits.csv](example/kits.csv) does: its label, unit and detection limit, and when you began to
use it.

    tmp/main --factors example/factors.csv --kits example/kits.csv example/kit_diary.txt

That prints the same as [example/kit_diary.csv](example/kit_diary.csv). Each reading takes its basis
and unit from the kit that was in use on its date, or from one that it names, as in
`nitrate 10 [shop]`. `ammonia 0` and `ammonia ND` come out as below that kit's limit, and a last
column says which kit it was.

A reading can't name a kit that has a date in its name, such as `API-2026-12-01`. And `nitrate 10 as N`
is a `bad_reading` even with a kit, so write `nitrate as N 10`.

## Rounding
For a sheet to print or share, add `--decimals N`, where N is a whole number from 0 to 9. It works with
or without `--kits`.

    tmp/main --factors example/factors.csv --kits example/kits.csv --decimals 1 example/kit_diary.txt

That prints the same as [example/rounded.csv](example/rounded.csv), where 11.0675 has become `11.1`.
An exact number goes to the nearest, and a half goes up. Bounds and ranges go outward: with
`--decimals 0`, `<2.2` comes out as below 3, and `7.2-7.4` as 7 to 8. A number under one step of the
last decimal is left unrounded, so `0.25` stays 0.25.

## Limits
- No rule can spot every intended heading. An indented `Jan 6 Pond` has no `YYYY-MM-DD` date, so it's
  reported as a reading, and the readings under it go to the tank above. They do so with no report
  under `# Jan 6 Pond`, `# Mon 2027-01-04 Pond` or any indented comment.
- All of a heading after its date is the tank's name, with no report if readings follow. That includes
  a reading (`Reef NO3 80 ppm`), a kit (`Reef [shop]`), a time or a comment. Write only the date and the
  tank there. Give a reading or a comment its own indented line, put a time in a comment, and name a
  kit on each reading, as in `nitrate 10 [shop]`.
- `NO3<5 ppm`, `NO3 ≤ 5 ppm` and `NO3 160+ ppm` are reported, not read. Write `NO3 <5 ppm` for the first
  two, and `NO3 >160 ppm` for the last.
- A comment gives neither a basis nor a kit. So with a kit, `nitrate 10 # as N` and
  `nitrate 10 # retest [Hach]` take the dated kit's basis, with no report. Write `nitrate as N 10`, which
  is reported if that kit counts the whole ion, or name the kit first: `nitrate 10 [Hach] # retest`.
- A reading has no kit in a tank that its test's kits don't list, or a misspelled one, before their
  `since`, or under another label. Its exact zero is then reported, if any kit with a `lowest` comes out
  under the same `to_label`. But any other number under that limit, such as `NO3-N 0.2 mg/L` where the
  limit is 0.5, comes out as exact with no report, and only its blank `kit` column tells. So does a zero
  under another `to_label`, as when your table keeps `nitrite` apart from `NO2`.
- `M`, `µg-at/L`, `pM` and `neq/L` count moles, but are taken for weights. So a true pair of nitrate
  factors in one of them is refused, and a wrong one can be accepted. Write `mol/L`, `µmol/L`, `pmol/L`
  and `nmol/L` in their place.
- Case doesn't matter in a unit, so the `N` of `Ng/L`, `Ngpg` or `Nmol/L` is taken for nano, and not for
  nitrogen. Write `N-g/L` or `g-N/L`.
- Only round and square brackets, hyphens, en dashes, underscores and a charge sign go with a unit's
  basis. Any other sign stays, so `mg.N/L` is checked as the unknown unit `mg./L`. A row in it that
  changes the basis then needs a companion, and one that keeps the basis may be trusted with a wrong
  factor. Write `mg-N/L`.
- If `--kits` or `--factors` is given twice, only the last file is read. Put all of the rows in one file.
- Temperatures aren't converted between scales, so keep them in one. A table with a row from
  Fahrenheit to Celsius, or the reverse, is refused. Only these spellings are caught, in any case: `F`,
  `°F`, `degF` and `Fahrenheit`, and `C`, `°C`, `degC` and `Celsius`. Any other gives wrong numbers.

## What's proved
These hold for every diary, table and file of kits, on a run that doesn't crash or run out of memory.

**Reading a line,** once it has been split into words:
- A number is read exactly, and only if FORMAT.md allows it. So is a factor in the table.
- A value that's accepted has the shape that it was written in: a bound, a range or one number.
- No word before a comment is skipped. Each is taken as part of the label, the value, the unit, the
  basis or the kit's name.
- A label means the ion or nitrogen just when FORMAT.md says so. Any other with `nitrat` or `NO3` in
  it is unclear, and so is one whose unit is found to name the other basis.
- No label can overrule an `as N` or an `as NO3` that follows the unit. But that the basis takes
  effect, as in `nitrate 5 ppm as N` or `KH 80 ppm as CaCO3`, is only tested.

**Kits,** once their rows have been read. All nitrate is one test here, but any other label is a test
of its own, so a kit for `NO2` is never used for `NO2-N`.
- A reading that names a kit gets that kit's row for its test, and is reported if there's none.
- Any other gets the kit that was last brought into use for its test and tank, as of its date, if there
  is one. That's never a kit from a later date or another tank, and the order of the rows never decides.
- A reading with a kit is converted only on that kit's basis, and by the same factor as the kit's own
  unit. Only a bare nitrate takes its basis from the kit, and only a reading with no unit takes its unit.
- `ND`, and a single number under the kit's limit, become that limit as an upper bound. No such number
  comes out as exact, and any other value stays as it's written.
- Under a valid heading, a reading is always converted if its basis and unit agree with its kit's,
  unless it's an `ND` and the kit has no limit.
- If any kit with a limit comes out under a `to_label`, a zero under it is exact only by a kit that has
  none. One with no kit is reported.
- Apart from such a zero, a line that can be read without `--kits`, and neither names a kit nor has one,
  converts in the same way with it. Without `--kits`, no kit has a part in any reading, and there's no
  `kit` column.

**Converting,** once any kit has filled in the reading, and before any rounding:
- A reading is converted only by the row for its own label and unit, by exact multiplication. One
  that has such a row and a valid heading is always converted, and unclear nitrate never is.
- A below-detection reading stays an upper bound above zero, and a range keeps two different ends.
- Readings with one label, and all nitrate readings, come out under one label and in one unit.
- In any one unit of weight, a number given as nitrogen comes out at least three times as large as
  the same number given as the ion.
- Between the units that FORMAT.md calls known, every nitrate factor is within 15% of the true one.
- A factor that changes nitrate's basis is always in FORMAT.md's range for it, either by itself or
  compared with a row that keeps the basis.

The last three hold because every table is checked as it's read, and refused if it breaks them.

**Rounding,** once the option has been read:
- Each converted number is rounded just as FORMAT.md says, and without `--decimals` none is.
- No number above zero becomes zero, no `high` is lowered, and no `low` is raised.
- However few the decimals, an upper bound stays above zero, and a range keeps two different ends.
- `--decimals` changes no cell outside `value`, `low` and `high`. In `problem`, what's proved is that
  the same rows have one, and the same rows are `unclear_basis`.

**Writing:**
- Each line that's taken for a reading gets one row, in order. The row has that line's conversion and
  any kit's name, or else its problem and no numbers or kit. A heading that can't be read gets a row
  too, and only blank lines and comments are ignored.
- A reading has the date and tank of the nearest heading above it, or none if that heading can't be
  read or is commented out.
- Any line with a `YYYY-MM-DD` date before its first `#` ends the entry above it. So does an unindented
  comment that begins with such a date.
- Standard output reads back as CSV, with the header and just those rows, whatever their cells hold.
  Numbers are printed exactly, after any rounding, and a bound or a range never fills `value`.
- Once the CSV is written, the exit code is 1 if any row has a problem, and 0 if not. Each of those
  rows is passed on for a message, though printing the message is only tested.
- If a file, the table or the kits can't be used, no CSV is printed.

## What's only tested
- Reading the options and the files, splitting them into lines, cells and words, and evening out the
  case and spacing of a label, a unit, a kit's name or a tank's.
- Finding a basis in a unit such as `mg-N/L`, and taking it out. The rules on nitrate factors are
  proved of the unit that's left.
- Telling a heading from a reading by its indent, reading its date and tank, and reporting one that
  has no readings. Also, that other comments and unreadable lines don't end an entry.
- That every well-formed reading is parsed, and that a sound table is accepted with all of its rows.
- That a sound file of kits is accepted with all of its rows, and that each unsound one is refused.
- That no row of either file is lost: a cell that runs over more than one line is refused.
- Refusing a bad `--decimals`, and that a good one leaves standard error as it was.
- Refusing a row between Fahrenheit and Celsius.
- That the ranges for unknown units are the right ones, beyond the threefold rule above.
- The words of each message, including its line number, and exit codes 2 and 3. So are the columns'
  names, the problem codes other than `unclear_basis`, and the `'` before a formula.

The whole command is compared with models on generated tables, kits and diaries, with and without
`--decimals`. The built program is run on a diary of 300,000 lines: without kits, with a thousand of
them, and rounded.

Nothing can check that your labels are true to your kits, or that your other factors are right. That
includes a nitrate factor that keeps its basis, in an unknown unit or in none. If such a row is wrong,
a row that's checked against it can be wrong by as much.
