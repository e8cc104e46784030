# tankcsv

Converts an aquarium water test diary to CSV with consistent units. It tells nitrate (`NO3`) from
nitrate-as-nitrogen (`NO3-N`), keeps `<0.25` as an upper bound, and keeps both ends of `10-20`.

    stet build
    tmp/main --factors example/factors.csv example/diary.txt > tmp/diary.csv

That writes the same as [example/diary.csv](example/diary.csv), and reports line 12, where a bare
`nitrate` doesn't say which kind it is. With no diary named, it reads standard input.

[FORMAT.md](FORMAT.md) defines the diary, the table of factors and the output. Copy
[example/factors.csv](example/factors.csv), and edit it to suit your kits.

| Exit code | Means |
|-|-|
| 0 | Every reading was converted. |
| 1 | The CSV is complete, but some lines were left unconverted. Standard error lists them by number. |
| 2 | The options, the table or a file couldn't be used, and no CSV was written. |
| 3 | The output couldn't be written. |

## What's proved
These hold for every table and reading, once their text has been parsed.
- A reading is converted only by the row for its own label and unit, by exact multiplication.
- A reading whose label is classed as unclear nitrate is never converted.
- A below-detection reading stays an upper bound above zero, and a range keeps two different ends.
  Neither fills the output row's `value`, and an unconverted reading fills none of its numbers.
- Readings with one label, and all nitrate readings, come out under one label and in one unit.
- In mg/L and ppm, a number given as nitrogen comes out at least three times as large as the same
  number given as the ion. The table's rows are checked as they're read, to make sure of this.
- Each line that's classed as a reading gets one record, under the nearest heading above it.

## What's only tested
Parsing the diary and the table, which includes classing lines and labels; passing a reading from
one step to the next; printing numbers and CSV; and the messages and exit codes. The whole command
is compared with a model on generated diaries, and the built program is run on a diary of 300,000
lines.

Nothing can check that your labels are true to your kits, or that your other factors are right.
