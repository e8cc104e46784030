# Reviews

## 2027-01-06, at 07397d0
Found one bug, in a rare spelling of a unit.

I ran the built program on about 100 odd readings, with and without kits, and on odd dates, tank
names, tables and options. I tried joined diaries, links, pipes, its own output as input, and full or
closed outputs. 20,000 random values agreed with exact fractions at every `--decimals`, with and
without kits. 150,000 rows of random text gave no panic, well-formed CSV and a message for each
problem. A diary of 1.2 million lines took 1.3 s.

### Bug: nitrogen in `Nmg/L` is converted as the ion
    f.csv   label,unit,multiply_by,to_label,to_unit
            NO3,ppm,1,NO3,mg/L
            NO3-N,Nmg/L,4.427,NO3,mg/L
    k.csv   kit,label,unit,lowest,tank,since
            API,NO3,ppm,5,,2026-01-01
    d.txt   2027-01-03 Reef
              NO3 10 Nmg/L
              nitrate 10 Nmg/L

Run `tmp/main --factors f.csv --kits k.csv d.txt`.

**The right answer.** FORMAT.md says that a unit names nitrogen if it has "an `N` with no vowel beside
it that isn't the nano of `ng`, `nmol` or `nM`". So `Nmg/L` names nitrogen, and is checked as `mg/L`.
The table should be accepted, and both readings should be `unclear_basis`. A table with the row
`NO3,nmg/l,1,NO3,mg/L` should be refused. The program treats `Nppm` in that way.

**What it did.** It refused the table, with exit code 2 and "add the row NO3,nmg/l,FACTOR,NO3,mg/L".
With that row added, and a factor of 1, it accepted the table. Both readings then came out as exactly
10 mg/L of `NO3`, with exit code 0, where 10 mg/L of nitrogen is 44.27 of the ion. That breaks rules 1
and 2 of NOTES.md.

### For the owner to decide
These follow the documents, or could be what's wanted, but each can hurt a user. I saw each, and none
is reported unless it says so. The table is example/factors.csv, unless a row is given.

1. **Rounding can hide ammonia, or overstate a bound.** With `--decimals 0`, `ammonia 0.25 ppm` is an
   exact 0, even by a kit that can detect 0.25, while that kit's `ammonia 0` is below 1. So the worse
   water looks the better. `<2.4` is below 2, `>2.5` is above 3, and `0.25-0.5` is 0 to 1.
2. **A tank that isn't spelled as in the kits loses its detection limit.** With kits listed for
   `Tank 1`, `NO3-N 0 ppm` is an exact 0 under `Tank 1 # after water change`, `08:30 Tank 1` and
   `Tank 1:`. The same goes for `Bob’s` where the kits have `Bob's`.
3. **So does another label for the same test.** With a kit for `NO2` whose `lowest` is 0.25,
   `NO2 0 ppm` is below 0.25, but `NO2-N 0 ppm` is an exact 0. Both have `NO2` in the `test` column.
4. **Readings can go to the tank above.** They do under `## Pond` and `# Mon 2027-01-04 Pond`, and
   under an indented `Jan 6 Pond`, which is itself reported. They also do when two diaries are joined
   by `cat`, and the first ends in a comment with no line ending, which then takes in the next heading.
5. **A reading on its heading's line gets no row.** If `2027-01-03 Reef NO3 80 ppm` has other readings
   under it, `Reef NO3 80 ppm` is their tank.
6. **Ditto marks in the kits' notes hide a row.** If the note is just `"` on two rows in turn, CSV
   makes the second row part of the first one's note. With API (`NO3`, since 2026) and then Hach
   (`NO3-N`, since 2027), `nitrate 10` in 2027 is 10 by API, and not 44.27.
7. **Of two `--kits`, only the last is read.** If the first has the ammonia kit, `ammonia 0 ppm` is an
   exact 0.
8. **Some wrong factors are accepted.** `temp,ºF,0.5556,temp,ºC`, with an ordinal sign for the degree,
   turns 78 into 43.3368. So does `temp,F,0.5556,temp,` beside `temp,C,1,temp,`. `NO3,,4.427,NO3,mg/L`
   is trusted, and so is nitrite's `NO2-N,ppm,1,NO2,mg/L`.
