# Notes

## Rules that must always hold
1. Nitrate and nitrate-as-nitrogen are never confused. A reading is converted only by the factor for
   its own label and unit, with its kit giving any basis or unit that it leaves out. It's never
   converted on another basis than its kit's, or by a kit from a later date or another tank unless it
   names that kit. A table is refused if its factors can be seen to confuse the two kinds, or if it
   changes the basis by a factor that nothing has checked.
2. A nitrate reading whose basis is unclear is reported with its line number, and never converted.
3. A reading below the detection limit stays an upper bound, and never becomes zero. No single number
   under its kit's limit comes out as exact, and the two are compared as they're written, before any
   rounding. If the kits give a test a limit, a zero for it is exact only by a kit that has none. Here
   a test is all that comes out under one `to_label`.
4. A range keeps both of its ends, and never becomes one number.
5. All converted readings of one test come out in the same unit, and nitrate on the same basis.
6. No reading is dropped without a word, or filed under another entry's date or tank. That includes an
   entry that has been ended by an indented line with a date before its first `#`, or by an unindented
   comment that begins with a date.
7. Rounding never turns a number above zero into zero, lowers a `high` or raises a `low`. It changes no
   cell outside `value`, `low` and `high`, and no line's report.
8. No row of the kits or the table is lost without a word.

## Other rules
FORMAT.md gives the rules for the diary, the table, the kits and the output. Beyond those:
- In each file, lines may end in LF, CR LF or CR, or in Unicode's other line endings: VT, FF, NEL, LS
  and PS. Each counts toward line numbers. A byte-order mark is ignored wherever it is, so diaries can
  be joined. The output has LF, and no mark.
- Runs of spaces in a tank's name become one space. Its case is kept.
- A line with several problems is reported once, and its own problem comes before a missing heading.
  An unknown kit's name comes first in a line that can be read, then an `ND` with no limit, the basis
  and the unit. A zero that no kit covers comes last, after a missing heading.
- A reading with no valid heading has no date or tank, so it has a kit only if it names one.
- `ND` is the value only in a line where no word begins as a number or a bound does. So `Nd 5 ppb` is
  still neodymium. Of two `ND`s, the last is the value.
- If a named kit's rows for a test spell its name in several ways, the output has the first.
- The single characters `℉` and `℃` are the same units as `°F` and `°C`.
- A unit that names its basis twice, as `mgN/L-as-N` does, is checked without either.
- A missing companion is reported only once the table has no other fault.
- The N of `--decimals` may have a sign or leading zeros, as in `+2` or `02`, but no point.
- The files are held in memory, and have no size limit.
