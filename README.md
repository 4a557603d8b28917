# Tile panel restoration quote

This program works out what to charge for restoring a wall panel of painted tiles. It's for a restorer
who has surveyed a panel tile by tile, and has to give her client a price. She writes the damage as a
small text map, and keeps her treatments and prices in a file of rates.

The program groups neighboring damaged tiles into work areas that share a setup, charges each tile for
the treatments that it needs, and plans the kiln loads for any replicas. It prints a quote by area, with
color trials and site minimums shown separately, and can add VAT or spread the work over stages. You can
run it as a command, or call it as a library from another Stet program.

## A first quote
With Stet installed, run these in this folder. They build the command, and price the example's map at the
example's rates.

    stet build -o tmp/tilequote
    tmp/tilequote example/panel.txt example/rates.json

The quote begins with a plan that gives each damaged tile's area. Then come each area's charges, the
total, and what goes into the kiln. All of it is in [example/quote.txt](example/quote.txt).

```text
Work areas
  1  1  .  .  .  .
  .  .  .  2  2  .
  3  3  .  2  2  .
  .  .  .  .  .  4

Area 1: 2 tiles in place
  setup                                   15.00
  clear mortar                 2 x 5.00   10.00
  set                         2 x 11.00   22.00
  replica of barra            2 x 28.00   56.00
  share of kiln load 1          2 tiles   46.67
  Area total                             149.67
...
Total in euros                           842.50

Kiln load 1: 70.00, included above
  barra: r1c1 r1c2 r4c6
...
```

To price a panel of your own, copy those two files and edit them as the next sections say. The command
exits with 1 for a mistake in the map or the rates, 2 for a wrong argument or a file that it can't read,
and 3 if it couldn't write all of its output.

## The damage map
Write a line for each row and a word for each tile. Every row has the same number of tiles. A `#`
begins a comment at the start of a line, or after a space or a tab. One that's inside a tile's word or
touches its end, as in `M:barra#2` or `L#`, is refused. Lines end with LF or CR LF. A map holds one panel,
so a line with no tiles is skipped, and separates nothing.

    M:barra  .  L   LC
    CG       G  LG  LX:camelia

| Mark | Meaning |
|-|-|
| `.` | A sound tile, or a spot that's outside the panel's outline |
| `C`, `G`, `L` | A crack, lost glaze, a loose tile. Combine them in any order. A repeat counts once. |
| `X:pattern` | Beyond repair, so it gets a replica of that pattern. `LX:pattern` is loose too, and a `C` or a `G` adds nothing. |
| `M:pattern` | A gap where a tile is missing, which also gets a replica |

Loose tiles that share an edge are one area, which is lifted. It also takes in every gap that reaches
one of them edge to edge, directly or through other gaps, so `L M:barra M:barra L` is one area with one
setup. Firm tiles, which have no `L`, never join it. They and the other gaps are worked in place, and
those that share an edge are one area. In a quote, `r3c5` is row 3 and column 5 from the top left.

## The rates
Start from [example/rates.json](example/rates.json). Prices are in euros, to the cent, before VAT.
A price or a minimum with more than two digits after its point is refused, even if they're zeros. That
holds in quotation marks too, and even if no tile needs it. So write twelve hundred euros as `1200` or
`1200.00`, and not as `1.200`.

| Field | What it holds |
|-|-|
| `treatments` | Each treatment's price `per_tile`, and optionally its `site_minimum` over all the tiles that get it |
| `steps` | The treatments required for `crack`, `lost_glaze`, `loose`, `beyond_repair` and `gap` |
| `setup` | The price of beginning an area that's `lifted`, or one that's `in_place` |
| `patterns` | For each pattern, whose name is one word with no `#`, the price of one `replica` before firing, and of its `color_trial` |
| `kiln` | Its `capacity` in tiles, and the price `per_load` |
| `site_minimum` | Optionally, the least that a job costs |
| `vat_percent` | Optionally, the rate of VAT, a whole number from 0 to 100 |

## Names
Spellings that Unicode counts as the same text (canonically equivalent) are one name, for patterns,
treatments and steps, in the map and the rates. So it doesn't matter whether the `é` of `camélia` is
stored as one character, or as an `e` and a separate accent. A name is put in order, and printed in a
quote or a refusal, in its composed form (NFC). Rates that price one name in two such spellings are
refused.

Case and accents still count, so `camelia` isn't `camélia`. Names that only look alike in other ways stay
different, such as one with a Cyrillic `а` for a Latin `a`, or with the single character `ﬁ` for `fi`.

## The kiln
No two firings give quite the same color, so a pattern is kept together even if that takes another
load. Patterns may still share one.

1. In the order of their names, the patterns each fill as many whole loads of their own as they can,
   with their replicas in reading order.
2. What's left of a pattern is one batch, which is never split. The batches go largest first, and equal
   ones in the order of their names. Each goes into the lowest numbered load that has room for all of
   it, or else begins a new load.

This rule is used even where a cleverer packing would save a load. In a kiln for seven, batches of 3, 3,
2, 2, 2 and 2 take three loads, though two could hold them. Any load may be part full, and costs the
same. Its replicas share that equally, and the first ones in pay the odd cents.

## Stages
The ordinary quote is for doing all the work at once. To quote it in stages, give `--stage` once for each,
in the order of the work.

    tmp/tilequote example/panel.txt example/rates.json --stage 4 --stage 1-3

That prints [example/quote_in_stages.txt](example/quote_in_stages.txt).

| Value | The stage's areas |
|-|-|
| `1,4-6` | These numbers and ranges, in any order, with commas and no spaces |
| `lifted` | Every lifted area |
| `rest` | Every area that no other stage has, earlier or later |

Areas keep their numbers from the ordinary quote. One that's in no stage costs nothing, and its replicas
aren't made, but the map and the rates are still checked for it. A malformed value, a backward range, an
area that doesn't exist or is given twice, a stage with no area and a second `rest` each exit with 2.

- A stage pays for its own areas' setups and treatments.
- A pattern is made all at once, in the first stage that needs it. That stage pays its color trial, and
  for making and firing the replicas for later stages too, which it lists as made ahead.
- Each stage fills its own kiln loads by the rule above, and shares none with another stage. Their
  numbers run on through the stages.
- Each stage is a separate visit, so both kinds of site minimum apply to it alone. What it makes ahead
  counts toward the job's minimum.

After the total comes the price of the same areas in one stage, which shows what waiting costs.

## VAT
VAT comes last, on everything, including what a minimum adds. It goes to the nearest cent, and half a
cent goes up. With `"vat_percent": 23`, the example's charges end like this. The two lines for VAT are
left out only at a rate of 0, or without the field.

    Before VAT                                842.50
    VAT at 23%                                193.78
    Total in euros                           1036.28

Each stage is invoiced separately, so it has its own VAT, with the same two lines above its total. The
whole job's VAT is the sum of the stages', which may differ from the percent of the whole amount by up
to half a cent for each stage. The price of the same areas in one stage includes VAT too.

## The library
In another Stet project, run `stet add DIR studio/tilequote`, where DIR is this folder and `studio` is
any scope that you like. It needs no grants. [tilequote.stet](tilequote.stet) has all that you can
call. A `Panel` and `Rates` are plain records, which you can parse or build yourself. `parse_map`
and `parse_rates` read them just as the command does, and compose their names. Names in a panel or rates
that you build yourself are compared exactly, byte for byte.

```stet
import studio/tilequote

pub fn print_areas(rates_json: [u8]) {
  panel = tilequote.parse_map("L L .\n. . M:barra")
  priced = tilequote.price(panel, tilequote.parse_rates(rates_json))
  for area in priced.areas { Console.print("{area.tiles}: {area.total}") }
}
```

`price` fails with `UnpricedStep`, `UnpricedPattern` or `TooLarge`. A `Quote` says which tiles get
each treatment, and `report_text` writes one out as the command does.

`price_in_stages(panel, rates, [[4], [1, 2, 3]])` takes each stage as a list of area numbers, where area
1 is the first of `price`'s `areas`. It may also fail with `BadStage`, which says which stage is wrong
and why. `staged_report_text` writes out its `StagedQuote`.

A `Quote`, a `StagedQuote` and each `Stage` have a `total` that includes VAT, and a `vat` with its
`percent`, the amount that it's `charged_on` and its own `amount`.

## What's proved
The compiler proves these for any panel, rates and stages. A *visit* is a whole ordinary quote, or one
stage. In stages, the rules on tiles and patterns are about the areas that are quoted.

- **Reading.** Just the maps described above are accepted, and each word before a comment is read as the
  tile in its own row and column. Names are composed, and once the rates' JSON is decoded, each keeps its
  own prices and order. No pattern is accepted whose name a map couldn't hold.
- **Areas.** Each damaged tile is in one area. An area is joined edge to edge, and shares no edge with
  another that's worked in the same way. A lifted area has a loose tile, no firm one, and every loose tile
  or gap beside it, and no loose tile is worked in place. Areas are numbered in reading order.
- **Charges.** An area pays for one setup, and each of its tiles once for each treatment that it requires
  and no other, at the given rates. Only an `X` or an `M` gets a replica, which is of the pattern that it
  names and is charged once. A pattern has one color trial if it has a replica, and otherwise none.
- **The kiln.** Each replica has one place in a load, and a pattern is in as few loads as it needs. No
  load is empty or overfull, and no two in a visit would fit together. A load's shares add up to its
  price, and are equal to within a cent.
- **Totals.** Each area and each visit adds up, and a minimum adds just what the visit is short. Its VAT
  is charged once, is rounded as above, and changes no other charge.
- **Stages.** A stage has just the areas that were asked for, with their ordinary setups and treatments,
  and the others are listed as not quoted. A pattern is tried, fired and paid for in the first stage that
  needs it. The stages add up to the whole job's total and VAT. One stage with every area costs what the
  ordinary quote does, and if no area is left out, so do "the same areas in one stage".
- **Refusals.** Pricing refuses a step or a tile's pattern that has no price. It refuses stages if an area
  doesn't exist or is given twice, if one has no area, or if two have the rest. Its only other refusal is
  of a job that's too large to add up. An ordinary quote never is, if it would be under 92 quadrillion
  euros with every tile charged for everything (src/ceiling.stet).
- **The report's amounts.** The listed charges and the VAT add up to the total, and the lines for VAT add
  up to the total below them. Each area and each stage, when it's written out alone, adds up to its own.
- **The command.** It writes the report for the files and stages that it read, and exits with 3 if that
  write fails. It exits with 0 only once it has written a quote or the help.

Reading a map and pricing it never panic, unless memory runs out. The proofs don't say how long a call
takes, or that it ends.

## What's only tested
- **Reading.** Decoding the rates, with the limit of two digits after a price's point. Reading the stages,
  from `--stage` or from a caller's lists. That the whole quote, or the refusal, is the same however an
  accent is stored.
- **The kiln.** Which load a replica goes into, its place there, and who pays the odd cents.
- **Stages.** The order of their areas and trials, and what's listed as made ahead for an area or as made
  earlier. The price in one stage when areas are left out. Which stage a refusal names, and that a job
  of ordinary size is never too large.
- **The report's text.** Its wording, order and columns, which charge is on which line, the working, the
  plan, and the lists of loads and of areas not quoted. That a whole report in stages shows each area's
  and each stage's own total, and that writing a report never panics.
- **The command.** Its messages, the exit codes 1 and 2, and that every valid job gets a quote.

Besides the restorer's worked cases, the tests compare generated jobs, at once and in stages, with slow
models of the prices, the kiln and the report, and add each quote up again from its text. Scripts run the
built command on panels of 90,000 tiles and with its output lost, and try this page's first quote and its
library example. To run all of this, use `stet prove` and then `stet test --scripts`.

[NOTES.md](NOTES.md) has the rules that must always hold, and the smaller ones that this page leaves out.
