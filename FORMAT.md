# The diary format

A diary is UTF-8 text. Each entry is a heading with indented readings under it.

    # A comment.
    2027-01-03 Living room
      NO3 10-20 ppm  # between two colors
      ammonia <0.25 ppm
      pH 7.2

Blank lines, and lines that begin with `#`, are ignored, though a heading that's commented out still
ends the entry above.

## Headings
A heading is a date, written `YYYY-MM-DD`, and then the tank's name. The name is the rest of the
line, so `Tank #2` is a name. Dates may come in any order.

A line is taken for a heading if it isn't indented, begins with a digit, or has a date anywhere before
its first `#`. If it can't be read, it's reported, and so are the readings under it: they're never
filed under the tank above. A heading with no readings is reported too.

An unindented comment that begins with a date, after `#` signs and spaces in any order, ends the entry
above. It has no row, and the readings after it are reported, up to the next heading. So to leave an
entry out, comment out its readings too. No other comment or unreadable line ends an entry.

For both rules, a date is four digits, a hyphen, two digits, a hyphen and two digits, whether or not
it's a real day.

## Readings
    LABEL VALUE [UNIT [as BASIS]] [# comment]

The label is one or more words, and may end in a colon. The unit is one word. Case doesn't matter in
either, and `NO₃` is `NO3`. `nitrate 5 ppm as N` is the same as `nitrate as N 5 ppm`.

| Value | Means |
|-|-|
| `5` | the kit read 5 |
| `<5` | below the kit's detection limit of 5, which has to be above 0 |
| `5-10`, `5–10`, `5 to 10` | between two colors, the lower one first |
| `>160` | past the last color on the card |

A number has a decimal point or none, and no sign, comma or exponent. It can be up to 9 billion, with
up to 9 decimals. `ND` gives no limit to keep, so it's reported: write `<` and the kit's limit, or
describe the kit in a [file of kits](#the-kits), which also lets a reading leave out its unit and basis.

## The two kinds of nitrate
| Basis | Labels |
|-|-|
| The whole ion | `NO3`, `nitrate ion`, `nitrate as NO3` |
| Only its nitrogen | `NO3-N`, `nitrate-N`, `nitrate-nitrogen`, `nitrate as N`, `NO3 as N` |
| Unclear | `nitrate`, and any other label with `nitrat` or `NO3` in it, such as `NO3-N as NO3` |

`as nitrogen` and `as NO3-N` mean `as N`, and `as` may repeat the basis that a label already has. An
unclear reading is reported and left unconverted, whatever the table says. A comment never gives a
basis, so `NO3 5 ppm # as N` is the whole ion.

A unit may repeat its label's basis, as in `NO3-N 5 mg-N/L`. If it names the other, as in
`NO3 5 mg-N/L`, the reading is unclear. A unit names nitrogen if it has `nitrogen` in it, or an `N`
with no vowel beside it that isn't the nano of `ng`, `nmol` or `nM` at the unit's start. The `u` of
`ug`, `umol`, `ueq` or `uM` isn't a vowel here, so `Nmg/L` and `Nug/L` both name nitrogen. Otherwise a
unit names the ion if it has `NO3` or `nitrate` in it.

# The table of factors
The table is a CSV file with these five columns first. Any more, such as a note, are ignored.

    label,unit,multiply_by,to_label,to_unit
    NO3,ppm,1,NO3,mg/L
    NO3-N,ppm,4.427,NO3,mg/L
    pH,,1,pH,

A reading is converted by the one row that has its label and unit. Nothing is built in, so even a
reading that needs no change needs a row, with a factor of 1. One row covers all the labels of a
nitrate basis. Any other test is yours to name, with a row for each spelling, such as `KH as CaCO3`.

The whole table is refused if:
- a cell runs over more than one line, even a note, since a `"` for "ditto" could hide the rows below
  it. The message gives the line where its row begins. Quotes within one line work as in any CSV file.
- a row has more or fewer cells than the header, or its `to_label` is a number. Both can come of a
  comma in a factor. A row with no note still needs the comma before it.
- two rows have the same label and unit, or give one test different `to_label`s or `to_unit`s. The
  two kinds of nitrate are one test, and you choose which basis it comes out on.
- a nitrate label is unclear, or its unit names the other basis.
- a row converts between nitrate and something else.
- a row goes from Fahrenheit to Celsius or the reverse, whatever its label, since no factor can do
  that. The units are `F`, `°F`, `degF` or `Fahrenheit`, and `C`, `°C`, `degC` or `Celsius`, in any case.
- a factor isn't a number as the diary has them, isn't above 0, or isn't 1 where the label and unit
  stay the same.
- a nitrate factor would confuse the two kinds, or changes the basis and can't be checked, as below.

## Nitrate factors
| From | To the ion's weight | To nitrogen's weight | To moles |
|-|-|-|-|
| The ion's weight | 0.9 to 1.1 | 0.2 to 0.25 | 0.014 to 0.018 |
| Nitrogen's weight | 4 to 5 | 0.9 to 1.1 | 0.064 to 0.08 |
| Moles, of either | 55 to 70 | 12.5 to 15.5 | 0.9 to 1.1 |

A factor has to be in its range, scaled by the sizes of its units. So from `NO3-N` in ppb to `NO3` in
mg/L, it's 0.004 to 0.005. These units are known, and `u` may stand for `µ`:

| Size | Weights | Moles |
|-|-|-|
| A millionth | ppb, µg/L | µmol/L, µmol/kg, µM, µeq/L |
| A thousandth | ppm, mg/L, mg/kg | mmol/L, mM, meq/L |
| One | g/L | mol/L |

A unit that names a basis needs its own row, but is checked without the basis, and without the round or
square brackets, hyphens, en dashes, underscores, charge sign and `as` that touch it. A bracket that
goes takes its partner along. The rest of the unit stays, unless it's a known unit but for hyphens,
underscores, round brackets and `as`.

| Unit | Checked as |
|-|-|
| `mg-N/L`, `mg[N]/L`, `mgNO₃⁻/L`, `mg/L-as-N`, `N(mg/L)`, `(mg-N/L)` | `mg/L` |
| `mgNL-1` | `mgL-1` |
| `(gr-N/gal)` | `(gr/gal)` |

Any other unit, or none, is taken for a weight unless it's `nM` or has `mol` in it. Its size is
unknown, so it can only be compared with itself. Where that leaves a row unchecked, it's compared with
each row whose `unit` can be compared with its own: either factor, divided by the other, has to be in
the range between those two. So `NO3-N` in gpg needs 4 to 5 times the factor of `NO3` in gpg.
Likewise `nM` isn't compared with `nmol/L`. `pM` and `neq/L` are taken for weights, so write `pmol/L`
and `nmol/L`.

A row from one basis to the other, whose two units can't be compared, needs a companion: a row
labeled with the output's basis, whose `unit` can be compared with its own. It may be anywhere in the
table. Without one the table is refused, even if the factor is right. Here the first row needs the
second:

    NO3-N,gpg,75.78,NO3,mg/L
    NO3,gpg,17.118,NO3,mg/L

A row that keeps its basis needs no companion. If nothing can be compared with it, it's trusted.

# The kits
With `--kits KITS`, you describe each test kit once, and the diary can say just `nitrate 10` or
`ammonia 0`. KITS is a CSV file that's read as the table of factors is, with these six columns first.

    kit,label,unit,lowest,tank,since
    API,NO3,ppm,5,,2026-01-01
    Hach,NO3-N,mg/L,0.5,,2027-01-01
    shop,NO3,ppm,,,

A row says how one kit reads one test. Its test is its label, but all nitrate is one test. `lowest` is
the detection limit, in the row's unit. A row with a `since` is dated. Names, labels, units and tanks
match whatever their case, and runs of spaces count as one.

The whole file is refused if:
- a cell runs over more than one line.
- a kit's name isn't one word, or has `[`, `]` or `#` in it.
- the table of factors has no row for a row's label and unit.
- `lowest` is neither blank nor a number above 0, `since` is neither blank nor a real date, or an
  undated row has a tank.
- two dated rows for one test have the same `since`, and the same tank or none.
- one kit's rows for one test differ in basis, unit or `lowest`.
- of two dated rows for one test, only one has a tank. Otherwise a misspelled tank would silently get
  the wrong kit.

## Which kit
A reading may name its kit in its last word before any comment, as in `nitrate 5 [shop]`. That kit's
row for the test is used, whatever its tank and date. If there's none, the reading is `unknown_kit`.
A reading can't name a kit that has a date in its name: `nitrate 5 [API-2026-12-01]` is a `bad_heading`,
and ends its entry. Such a kit still works by its `since`.

Any other reading uses, of its test's dated rows that have its tank or no tank, the one with the latest
`since` on or before its date. If there's none, it's treated as it would be without `--kits`.

But a reading with no kit that would come out as an exact 0 is `unknown_kit`, if any row of the kits,
dated or not, has a `lowest` and comes out under the same `to_label`. So with a limit for `NO2` alone,
`NO2-N 0 ppm` is reported if the table converts both to `NO2`. Any other problem comes first.

## What the kit does
- A bare `nitrate` or `nitrates` takes the kit's basis. Other unclear labels stay unclear, and a
  reading whose label or unit contradicts its kit's basis is `unclear_basis` too.
- A reading with no unit takes the kit's. One in another unit is converted if the table gives both
  units the same factor, as with ppm and mg/L. It's `wrong_unit` if the factors differ, and `no_factor`
  if its own is missing.
- After the value, `as` still has to follow a unit. So `nitrate 10 as N` is a `bad_reading`: write
  `nitrate as N 10`.
- `ND`, in any case, may stand for the value. It, and any single number under `lowest`, zero included,
  is converted as if it were `<` and that limit. The limit itself is exact, and a written bound or
  range stays as written. With no `lowest` to use, `ND` is `bad_reading`, and a number stays exact.

# The output
There's a row for each reading, and for each heading with a problem, in the diary's order.

| Column | Holds |
|-|-|
| `line`, `original` | the line's number in the diary, and its text |
| `date`, `tank` | its heading |
| `test`, `unit` | the table's `to_label` and `to_unit` |
| `kind` | `exact`, `below`, `range` or `above` |
| `value` | the number, only for `exact` |
| `low`, `high` | both ends of a `range`, only `high` for `below`, and only `low` for `above` |
| `problem` | `unclear_basis`, `no_factor`, `bad_reading`, `bad_heading`, `no_heading`, `no_readings`, `unknown_kit` or `wrong_unit` |
| `kit` | the kit's name, as the row that was used spells it. It's the last column, and only there with `--kits` |

A row with a problem has no test, kind, numbers, unit or kit. Without `--decimals`, numbers are exact
products, so they may show more digits than the kit can tell. They never have zeros at the end of their
decimals, or a bare point.

A cell that a spreadsheet would run as a formula gets a `'` in front. One is also added:
- to a cell that begins with `'`, where that could pass for such a mark. So the tank `'57 Chevy` comes
  out as `''57 Chevy`, though `'Reef` stays as it is.
- before a `-` that follows a tab, unless just a number follows it. So if tabs separate the words of
  `NO3 10 - 20 ppm`, its `original` has `'-` in the middle, and its numbers aren't affected. The same
  can happen to a `+`, `=` or `@`, and after a comma or a semicolon.

## Rounding
With `--decimals N`, from 0 to 9, the numbers in `value`, `low` and `high` are rounded to N decimals.
Each is rounded once, after it has been converted, so a reading is compared with its kit's `lowest` as
it was written. No other cell changes, and no report.

- A number under one step of the last decimal is left unrounded, in all three columns. That step is 1
  with `--decimals 0`, and 0.1 with `--decimals 1`.
- Otherwise `high` is rounded up, and `low` down. `value` goes to the nearest, and a half goes up.

| Converted | With `--decimals 1` |
|-|-|
| `7.25` | `7.3` |
| `9.95` | `10` |
| `0.02` | `0.02` |
| `<2.2135` | `<2.3` |
| `<0.02` | `<0.02` |
| `>8.854` | `>8.8` |
| `4.427-8.854` | `4.4-8.9` |
| `0.06-0.12` | `0.06-0.2` |
