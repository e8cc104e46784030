# Notes

## Open questions
- **Can `nM` be compared with `nmol/L`?** It isn't. Like `nmol/L`, it counts moles and can be compared
  only with itself, so `NO3-N,nM,1,NO3,nmol/L` needs a companion in `nM`.
- **Should other mole units be known?** `pM`, `neq/L` and the like are taken for weights, so the right
  factor in `NO3-N,pM,1,NO3,pM` is refused, with a demand for a wrong one: write `pmol/L`.
- **Does `# # 2027-01-04 Pond` begin with a date?** It's taken to, since an editor writes that for a
  heading that's commented out twice. So `#` signs and spaces may come in any order before the date.

## Rules that must always hold
1. Nitrate and nitrate-as-nitrogen are never confused: a reading is converted only by the factor for
   its own label and unit, and a table is refused if its factors can be seen to confuse them.
2. A nitrate reading whose basis is unclear is reported with its line number, and never converted.
3. A reading below the detection limit stays an upper bound, and never becomes zero.
4. A range keeps both of its ends, and never becomes one number.
5. All converted readings of one test come out in the same unit, and nitrate on the same basis.
6. No reading is dropped without a word, or filed under another entry's date or tank.
7. No table is accepted that changes nitrate's basis by a factor that nothing has checked.
8. No reading is filed under an entry that has been ended by an indented line with a date before its
   first `#`, or by an unindented comment that begins with a date.

## Other rules
FORMAT.md gives the rules for the diary, the table and the output. Beyond those:
- In both files, lines may end in LF, CR LF or CR, or in Unicode's other line endings: VT, FF, NEL, LS
  and PS. Each counts toward line numbers. A byte-order mark is ignored wherever it is, so diaries can
  be joined. The output has LF, and no mark.
- Runs of spaces in a tank's name become one space. Its case is kept.
- A line with several problems is reported once, and its own problem comes before a missing heading.
- The single characters `℉` and `℃` are the same units as `°F` and `°C`.
- A missing companion is reported only once the table has no other fault.
- Both files are held in memory, and have no size limit.
