# Reviews

## 2027-01-06, at 07397d0
Found one bug, in a rare spelling of a unit.

I ran the built program on about 100 odd readings, with and without kits, and on odd dates, tank
names, tables and options. I tried joined diaries, links, pipes, its own output as input, and full or
closed outputs. 20,000 random values agreed with exact fractions at every `--decimals`, with and
without kits. 150,000 rows of random text gave no panic, well-formed CSV and a message for each
problem. A diary of 1.2 million lines took 1.3 s.

### Bug: nitrogen in `Nmg/L` is converted as the ion
    f.csv   label,unit,multiply_by,to_label,to_unit
            NO3,ppm,1,NO3,mg/L
            NO3-N,Nmg/L,4.427,NO3,mg/L
    k.csv   kit,label,unit,lowest,tank,since
            API,NO3,ppm,5,,2026-01-01
    d.txt   2027-01-03 Reef
              NO3 10 Nmg/L
              nitrate 10 Nmg/L

Run `tmp/main --factors f.csv --kits k.csv d.txt`.

**The right answer.** FORMAT.md says that a unit names nitrogen if it has "an `N` with no vowel beside
it that isn't the nano of `ng`, `nmol` or `nM`". So `Nmg/L` names nitrogen, and is checked as `mg/L`.
The table should be accepted, and both readings should be `unclear_basis`. A table with the row
`NO3,nmg/l,1,NO3,mg/L` should be refused. The program treats `Nppm` in that way.

**What it did.** It refused the table, with exit code 2 and "add the row NO3,nmg/l,FACTOR,NO3,mg/L".
With that row added, and a factor of 1, it accepted the table. Both readings then came out as exactly
10 mg/L of `NO3`, with exit code 0, where 10 mg/L of nitrogen is 44.27 of the ion. That breaks rules 1
and 2 of NOTES.md.

### For the owner to decide
These follow the documents, or could be what's wanted, but each can hurt a user. I saw each, and none
is reported unless it says so. The table is example/factors.csv, unless a row is given.

1. **Rounding can hide ammonia, or overstate a bound.** With `--decimals 0`, `ammonia 0.25 ppm` is an
   exact 0, even by a kit that can detect 0.25, while that kit's `ammonia 0` is below 1. So the worse
   water looks the better. `<2.4` is below 2, `>2.5` is above 3, and `0.25-0.5` is 0 to 1.
2. **A tank that isn't spelled as in the kits loses its detection limit.** With kits listed for
   `Tank 1`, `NO3-N 0 ppm` is an exact 0 under `Tank 1 # after water change`, `08:30 Tank 1` and
   `Tank 1:`. The same goes for `Bob’s` where the kits have `Bob's`.
3. **So does another label for the same test.** With a kit for `NO2` whose `lowest` is 0.25,
   `NO2 0 ppm` is below 0.25, but `NO2-N 0 ppm` is an exact 0. Both have `NO2` in the `test` column.
4. **Readings can go to the tank above.** They do under `## Pond` and `# Mon 2027-01-04 Pond`, and
   under an indented `Jan 6 Pond`, which is itself reported. They also do when two diaries are joined
   by `cat`, and the first ends in a comment with no line ending, which then takes in the next heading.
5. **A reading on its heading's line gets no row.** If `2027-01-03 Reef NO3 80 ppm` has other readings
   under it, `Reef NO3 80 ppm` is their tank.
6. **Ditto marks in the kits' notes hide a row.** If the note is just `"` on two rows in turn, CSV
   makes the second row part of the first one's note. With API (`NO3`, since 2026) and then Hach
   (`NO3-N`, since 2027), `nitrate 10` in 2027 is 10 by API, and not 44.27.
7. **Of two `--kits`, only the last is read.** If the first has the ammonia kit, `ammonia 0 ppm` is an
   exact 0.
8. **Some wrong factors are accepted.** `temp,ºF,0.5556,temp,ºC`, with an ordinal sign for the degree,
   turns 78 into 43.3368. So does `temp,F,0.5556,temp,` beside `temp,C,1,temp,`. `NO3,,4.427,NO3,mg/L`
   is trusted, and so is nitrite's `NO2-N,ppm,1,NO2,mg/L`.

## 2027-01-06, second review, at 954e701
Found one more bug, also in rare spellings of a unit. Every reading was converted by its own row.

I looked where the first review didn't. 12,000 random nitrate tables, many at the edge of a range,
were accepted, refused and used just as a model that I wrote from FORMAT.md says. Their units were the
known ones, seven unknown ones and nine common ways to name a basis. I tried other spellings by hand.
I also tried quotes, notes of several lines and a cut row in the kits, tank names in other languages,
formulas inside cells, odd file names, and README.md's examples. 20,000 messages and 40,000 rows came
whole through stalled and non-blocking pipes, with a stop and a resume. So did input sent byte by byte.

### Bug: some units that name a basis aren't checked as the same unit without it
Run `tmp/main --factors f.csv d.txt`, with the usual header in f.csv, and a heading in d.txt.

| | Rows of f.csv | Reading |
|-|-|-|
| a | `NO3,mg/L,1,NO3,mg/L` and `NO3,mgNO₃⁻/L,4.427,NO3,mg/L` | `NO3 10 mgNO₃⁻/L` |
| b | `NO3-N,mgL-1,1,NO3-N,mg/L` and `NO3-N,mgNL-1,4.427,NO3-N,mg/L` | `NO3-N 10 mgNL-1` |
| c | `NO3,mgL-1,1,NO3,mg/L` and `NO3-N,mgNL-1,4.427,NO3,mg/L` | `NO3-N 10 mgNL-1` |
| d | `NO3,mg/L,1,NO3,mg/L` and `NO3-N,mg[N]/L,4.427,NO3,mg/L` | `NO3-N 10 mg[N]/L` |

**The right answer.** FORMAT.md says that a unit that names a basis "is checked without the basis". So
`mgNL-1` is checked as `mgL-1`, and the others as `mg/L`. Tables a and b should be refused, since 4.427
confuses the two kinds where the basis stays the same (rule 1 of NOTES.md). Tables c and d are sound,
and should give 44.27. The program does all that if the units are spelled `mgNO₃/L`, `mgNL⁻¹` with
`mgL⁻¹`, and `mg(N)/L`.

**What it did.** It accepted a and b, and gave 44.27 for what is 10, with exit code 0. `mg/L[NO3]` goes
as a does. It refused c and d with exit code 2, and asked for a row in a unit that nobody writes: `mgl1`
and `mg[]/l`. `mg–N/L`, with an en dash, and `mgNO₃⁻-N/L` go as d does. Cases b and c are the plainest,
since FORMAT.md doesn't list the signs that may go with a basis.

### For the owner to decide
I saw each of these, and none is reported unless it says so. The table and kits are those in example/,
unless a row is given.

1. **A kit lets a comment's basis be overruled.** In June 2026, `nitrate 10 # as N` and
   `nitrate 10 # retest [Hach]` are both 10 of the ion, by API, where the writer meant 44.27. A comment
   never gives a basis, but without `--kits` a bare `nitrate` is at least reported.
2. **A blank or late `since` loses the detection limit.** If the only ammonia row is
   `API,ammonia,ppm,0.25,,,`, then `ammonia 0 ppm` is an exact 0. So is one dated before the kit's `since`.
3. **A written bound can claim more than its kit can tell.** `nitrate <1` is below 1 by a kit whose
   `lowest` is 5, while its `nitrate 1` would be below 5.
4. **Rounding can take a lower bound to zero.** With `--decimals 0`, `ammonia 0.25-1 ppm` is 0 to 1,
   and `ammonia >0.4 ppm` is above 0. The sheet no longer shows how much was there for sure.
5. **In `M` and `µg-at/L`, only a wrong table is accepted.** They count moles, but are taken for weights.
   Beside `NO3,M,62004,NO3,mg/L`, the true `NO3-N,M,62004,NO3,mg/L` is refused as confusing the two
   kinds. A factor of 274490 is accepted, and makes `NO3-N 0.001 M` 274.49 mg/L and not 62.
6. **A `'` is added in more places than FORMAT.md says.** A tank named `'57 Chevy` becomes `''57 Chevy`.
   If tabs separate the words of `NO3 10 - 20 ppm`, its `original` has `'-` in the middle. The numbers
   are right.
7. **An indented heading that's commented out doesn't end the entry.** Under `  # 2026-06-10 Pond`,
   readings go to the date and tank above, though that line unindented would have them reported.
   README.md names this limit.
