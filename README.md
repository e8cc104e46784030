# tankcsv

If you jot down your aquarium's water tests in a text file, tankcsv turns that diary into CSV for a
spreadsheet, with each test in one unit. Some kits report nitrate as the whole ion (`NO3`), and others
count only its nitrogen (`NO3-N`), so the same water gives numbers that differ more than fourfold.
tankcsv converts each reading by its label, and reports one that doesn't say which kind it is. A reading
such as `<0.25` stays an upper bound, and `10-20` keeps both of its ends.

## Converting a diary
This is [example/diary.txt](example/diary.txt). Each entry is a date and a tank, with indented readings
under it.

    # Two tanks, and more kits than is wise.

    2027-01-03 Living room
      NO3 10-20 ppm  # between two colors
      ammonia <0.25 ppm
      pH 7.2

    2027-01-04 Reef
      nitrate 2.5 mg/L as N
      NO3-N <0.5 ppm
      KH 140 ppm
      nitrate 5 ppm  # the shop's kit

You supply the conversion factors, in a small table. Build the program, and run it on the diary with
the table in [example/factors.csv](example/factors.csv):

    stet build
    tmp/main --factors example/factors.csv example/diary.txt

It prints this CSV on standard output, which you can save by adding `> diary.csv`:

    line,date,tank,test,kind,value,low,high,unit,problem,original
    4,2027-01-03,Living room,NO3,range,,10,20,mg/L,,NO3 10-20 ppm  # between two colors
    5,2027-01-03,Living room,ammonia,below,,,0.25,mg/L,,ammonia <0.25 ppm
    6,2027-01-03,Living room,pH,exact,7.2,,,,,pH 7.2
    9,2027-01-04,Reef,NO3,exact,11.0675,,,mg/L,,nitrate 2.5 mg/L as N
    10,2027-01-04,Reef,NO3,below,,,2.2135,mg/L,,NO3-N <0.5 ppm
    11,2027-01-04,Reef,KH,exact,7.84,,,dKH,,KH 140 ppm
    12,2027-01-04,Reef,,,,,,,unclear_basis,nitrate 5 ppm  # the shop's kit

The 2.5 mg/L of nitrogen on line 9 has become 11.0675 mg/L of the ion. Line 12 doesn't say which kind of
nitrate it is, so it's left unconverted, and reported on standard error:

    tankcsv: example/diary.txt:12: unclear nitrate basis (write NO3 for the whole ion, or NO3-N for nitrogen): nitrate 5 ppm  # the shop's kit

For your own diary, copy the table and edit it to suit your kits. If you name no diary, the program
reads standard input. [FORMAT.md](FORMAT.md) defines the diary, the table, the kits and the output.

| Exit code | Means |
|-|-|
| 0 | Every reading was converted. |
| 1 | The CSV is complete, but some lines were left unconverted. Standard error lists them by number. |
| 2 | The options, the table, the kits or a file couldn't be used, and no CSV was written. |
| 3 | The output couldn't be written. |

## Kits
If your diary says just `nitrate 10` or `ammonia 0`, describe each kit once, as
[example/kits.csv](example/kits.csv) does: its label, unit and detection limit, and when you began to
use it.

    tmp/main --factors example/factors.csv --kits example/kits.csv example/kit_diary.txt

That prints the same as [example/kit_diary.csv](example/kit_diary.csv). Each reading takes its basis
and unit from the kit that was in use on its date, or from one that it names, as in
`nitrate 10 [shop]`. `ammonia 0` and `ammonia ND` come out as below that kit's limit, and a last
column says which kit it was.

A reading can't name a kit that has a date in its name, such as `API-2026-12-01`. And `nitrate 10 as N`
is a `bad_reading` even with a kit, so write `nitrate as N 10`.

## Rounding
For a sheet to print or share, add `--decimals N`, where N is a whole number from 0 to 9. It works with
or without `--kits`.

    tmp/main --factors example/factors.csv --kits example/kits.csv --decimals 1 example/kit_diary.txt

That prints the same as [example/rounded.csv](example/rounded.csv), where 11.0675 has become `11.1`.
An exact number goes to the nearest, and a half goes up. Bounds and ranges go outward: with
`--decimals 0`, `<2.2` comes out as below 3, and `7.2-7.4` as 7 to 8. A number under one step of the
last decimal is left unrounded, so `0.25` stays 0.25.

## Limits
- No rule can spot every intended heading. An indented `Jan 6 Pond` has no `YYYY-MM-DD` date, so it's
  reported as a reading, and the readings under it go to the tank above. They do so with no report
  under `# Jan 6 Pond`, `# Mon 2027-01-04 Pond` or any indented comment.
- All of a heading after its date is the tank's name, with no report if readings follow. That includes
  a reading (`Reef NO3 80 ppm`), a kit (`Reef [shop]`), a time or a comment. Write only the date and the
  tank there. Give a reading or a comment its own indented line, put a time in a comment, and name a
  kit on each reading, as in `nitrate 10 [shop]`.
- `NO3<5 ppm`, `NO3 ≤ 5 ppm` and `NO3 160+ ppm` are reported, not read. Write `NO3 <5 ppm` for the first
  two, and `NO3 >160 ppm` for the last.
- A comment gives neither a basis nor a kit. So with a kit, `nitrate 10 # as N` and
  `nitrate 10 # retest [Hach]` take the dated kit's basis, with no report. Write `nitrate as N 10`, which
  is reported if that kit counts the whole ion, or name the kit first: `nitrate 10 [Hach] # retest`.
- A reading has no kit in a tank that its test's kits don't list, or a misspelled one, before their
  `since`, or under another label. Its exact zero is then reported, if any kit with a `lowest` comes out
  under the same `to_label`. But any other number under that limit, such as `NO3-N 0.2 mg/L` where the
  limit is 0.5, comes out as exact with no report, and only its blank `kit` column tells. So does a zero
  under another `to_label`, as when your table keeps `nitrite` apart from `NO2`.
- `M`, `µg-at/L`, `pM` and `neq/L` count moles, but are taken for weights. So a true pair of nitrate
  factors in one of them is refused, and a wrong one can be accepted. Write `mol/L`, `µmol/L`, `pmol/L`
  and `nmol/L` in their place.
- Case doesn't matter in a unit, so the `N` of `Ng/L`, `Ngpg` or `Nmol/L` is taken for nano, and not for
  nitrogen. Write `N-g/L` or `g-N/L`.
- Only round and square brackets, hyphens, en dashes, underscores and a charge sign go with a unit's
  basis. Any other sign stays, so `mg.N/L` is checked as the unknown unit `mg./L`. A row in it that
  changes the basis then needs a companion, and one that keeps the basis may be trusted with a wrong
  factor. Write `mg-N/L`.
- If `--kits` or `--factors` is given twice, only the last file is read. Put all of the rows in one file.
- Temperatures aren't converted between scales, so keep them in one. A table with a row from
  Fahrenheit to Celsius, or the reverse, is refused. Only these spellings are caught, in any case: `F`,
  `°F`, `degF` and `Fahrenheit`, and `C`, `°C`, `degC` and `Celsius`. Any other gives wrong numbers.

## What's proved
Stet's prover shows that these rules hold for every diary, table and file of kits, on a run that doesn't
crash or run out of memory. They begin once the text has been split into lines, cells and words.
`stet prove --list-claims` prints each claim in full.

- **The two kinds of nitrate.** A label means the ion or nitrogen just when FORMAT.md says so, and
  nitrate whose basis is unclear is never converted. Any other reading is converted only by the row for
  its own label and unit, once its kit has filled those in, and by exact multiplication.
- **The table.** Readings with one label, and all nitrate readings, come out in one unit. Between known
  units, a nitrate factor is within 15% of the true one. In any one unit of weight, nitrogen comes out
  at least three times as large as the same number of the ion. These hold because every table is checked
  as it's read, and refused if it breaks them.
- **Bounds and ranges.** A reading below the detection limit stays an upper bound above zero, and a range
  keeps two different ends. Neither ever fills the `value` column.
- **Kits.** A reading gets the kit that it names, or else the latest for its test, tank and date, and is
  converted only on that kit's basis. No single number under that kit's limit comes out as exact. If the
  kits give a test a limit, a zero for it is exact only by a kit that has none.
- **Rounding.** Numbers are rounded just as FORMAT.md says. None above zero becomes zero, no `high` is
  lowered, and no `low` is raised.
- **The output.** Each line that's taken for a reading gets one row, in order, with its conversion or a
  problem. It has the date and tank of the nearest heading above it, or none if that one can't be read
  or is commented out. The output reads back as CSV, and once it's written, the exit code is 1 just if a
  row has a problem.

## What's only tested
- Reading the options and the files is only tested. So is splitting the text, and evening out the case
  and spacing of labels, units and names.
- So is finding a basis in a unit such as `mg-N/L`, and taking it out. The rules on nitrate factors are
  proved of the unit that's left. That the ranges for unknown units are right, beyond the threefold rule,
  is only tested, and so is the effect of a basis after the unit, as in `KH 80 ppm as CaCO3`.
- Tests alone show that a heading is told from a reading by its indent, that its date and tank are read
  rightly, that one with no readings is reported, and that other comments don't end an entry.
- Tests alone show that every well-formed reading is parsed, and that a sound table or file of kits is
  accepted with all of its rows. The same goes for refusing unsound kits, a cell that runs over more than
  one line, a row between Fahrenheit and Celsius, and a bad `--decimals`.
- The messages and their line numbers, exit codes 2 and 3, the columns' names, the problem codes other
  than `unclear_basis`, and where a `'` is added are all only tested.

The tests also compare the whole command with models, on generated tables, kits and diaries, and run the
built program on a diary of 300,000 lines. To run every check, use `stet prove` and
`stet test --scripts`.

Nothing can check that your labels are true to your kits, or that your other factors are right. That
includes a nitrate factor that keeps its basis, in an unknown unit or in none. If such a row is wrong,
a row that's checked against it can be wrong by as much.
