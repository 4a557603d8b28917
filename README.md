# Tile panel restoration quote

A library that prices the restoration of a painted tile panel from a damage map, and a small command
that drives it. The quote is by work area, with color trials and site minimums shown separately.

    stet build -o tmp/tilequote
    tmp/tilequote example/panel.txt example/rates.json

That prints [example/quote.txt](example/quote.txt). The command exits with 1 for a mistake in the map
or the rates, 2 for a wrong argument or a file that it can't read, and 3 if it couldn't write all of
its output.

## The damage map
Write a line for each row and a word for each tile. Every row has the same number of tiles. A `#`
begins a comment at the start of a line, or after a space or a tab. One that's inside a tile's word or
touches its end, as in `M:barra#2` or `L#`, is refused. Lines end with LF or CR LF. A map holds one panel,
so a line with no tiles is skipped, and separates nothing.

    M:barra  .  L   LC
    CG       G  LG  LX:camelia

| Mark | Meaning |
|-|-|
| `.` | A sound tile, or a spot that's outside the panel's outline |
| `C`, `G`, `L` | A crack, lost glaze, a loose tile. Combine them in any order. A repeat counts once. |
| `X:pattern` | Beyond repair, so it gets a replica of that pattern. `LX:pattern` is loose too, and a `C` or a `G` adds nothing. |
| `M:pattern` | A gap where a tile is missing, which also gets a replica |

Loose tiles that share an edge are one area, which is lifted. It also takes in every gap that reaches
one of them edge to edge, directly or through other gaps, so `L M:barra M:barra L` is one area with one
setup. Firm tiles, which have no `L`, never join it. They and the other gaps are worked in place, and
those that share an edge are one area. In a quote, `r3c5` is row 3 and column 5 from the top left.

## The rates
Start from [example/rates.json](example/rates.json). Prices are in euros, to the cent, before VAT.
A price or a minimum with more than two digits after its point is refused, even if they're zeros. That
holds in quotes too, and even if no tile needs it. So write twelve hundred euros as `1200` or `1200.00`,
and not as `1.200`.

| Field | What it holds |
|-|-|
| `treatments` | Each treatment's price `per_tile`, and optionally its `site_minimum` over the whole panel |
| `steps` | The treatments required for `crack`, `lost_glaze`, `loose`, `beyond_repair` and `gap` |
| `setup` | The price of beginning an area that's `lifted`, or one that's `in_place` |
| `patterns` | For each pattern, whose name is one word with no `#`, the price of one `replica` before firing, and of its `color_trial` |
| `kiln` | Its `capacity` in tiles, and the price `per_load` |
| `site_minimum` | Optionally, the least that a job costs |
| `vat_percent` | Optionally, the rate of VAT, a whole number from 0 to 100 |

## Names
Spellings that Unicode counts as the same text (canonically equivalent) are one name, for patterns,
treatments and steps, in the map and the rates. So it doesn't matter whether the `é` of `camélia` is
stored as one character, or as an `e` and a separate accent. A name is put in order, and printed in a
quote or a refusal, in its composed form (NFC). Rates that price one name in two such spellings are
refused.

Case and accents still count, so `camelia` isn't `camélia`. Names that only look alike in other ways stay
different, such as one with a Cyrillic `а` for a Latin `a`, or with the single character `ﬁ` for `fi`.

## The kiln
No two firings give quite the same color, so a pattern is kept together even if that takes another
load. Patterns may still share one.

1. In the order of their names, the patterns each fill as many whole loads of their own as they can,
   with their replicas in reading order.
2. What's left of a pattern is one batch, which is never split. The batches go largest first, and equal
   ones in the order of their names. Each goes into the lowest numbered load that has room for all of
   it, or else begins a new load.

This rule is used even where a cleverer packing would save a load. In a kiln for seven, batches of 3, 3,
2, 2, 2 and 2 take three loads, though two could hold them. Any load may be part full, and costs the
same. Its replicas share that equally, and the first ones in pay the odd cents.

## Stages
To quote the work in stages, give `--stage` once for each, in the order of the work.

    tmp/tilequote example/panel.txt example/rates.json --stage 4 --stage 1-3

That prints [example/quote_in_stages.txt](example/quote_in_stages.txt).

| Value | The stage's areas |
|-|-|
| `1,4-6` | These numbers and ranges, in any order, with commas and no spaces |
| `lifted` | Every lifted area |
| `rest` | Every area that no other stage has, earlier or later |

Areas keep their numbers from the ordinary quote. One that's in no stage costs nothing, and its replicas
aren't made, but the map and the rates are still checked for it. A malformed value, a backward range, an
area that doesn't exist or is given twice, a stage with no area and a second `rest` each exit with 2.

- A stage pays for its own areas' setups and treatments.
- A pattern is made all at once, in the first stage that needs it. That stage pays its color trial, and
  for making and firing the replicas for later stages too, which it lists as made ahead.
- Each stage fills its own kiln loads by the rule above, and shares none with another stage. Their
  numbers run on through the stages.
- Each stage is a separate visit, so both kinds of site minimum apply to it alone. What it makes ahead
  counts toward the job's minimum.

After the total comes the price of the same areas in one stage, which shows what waiting costs.

## VAT
VAT comes last, on everything, including what a minimum adds. It goes to the nearest cent, and half a
cent goes up. With `"vat_percent": 23`, the example's charges end like this. The two lines for VAT are
left out only at a rate of 0, or without the field.

    Before VAT                                842.50
    VAT at 23%                                193.78
    Total in euros                           1036.28

Each stage is invoiced separately, so it has its own VAT, with the same two lines above its total. The
whole job's VAT is the sum of the stages', which may differ from the percent of the whole amount by up
to half a cent for each stage. The price of the same areas in one stage includes VAT too.

## The library
In another Stet project, run `stet add DIR studio/tilequote`, where DIR is this folder and `studio` is
any scope that you like. It needs no grants. [tilequote.stet](tilequote.stet) has all that you can
call. A `Panel` and `Rates` are plain records, which you can parse or build yourself. `parse_map`
and `parse_rates` read them just as the command does, and compose their names. Names in a panel or rates
that you build yourself are compared exactly, byte for byte.

```stet
import studio/tilequote

pub fn print_areas(rates_json: [u8]) {
  panel = tilequote.parse_map("L L .\n. . M:barra")
  priced = tilequote.price(panel, tilequote.parse_rates(rates_json))
  for area in priced.areas { Console.print("{area.tiles}: {area.total}") }
}
```

`price` fails with `UnpricedStep`, `UnpricedPattern` or `TooLarge`. A `Quote` says which tiles get
each treatment, and `report_text` writes one out as the command does.

`price_in_stages(panel, rates, [[4], [1, 2, 3]])` takes each stage as a list of area numbers, where area
1 is the first of `price`'s `areas`. It may also fail with `BadStage`, which says which stage is wrong
and why. `staged_report_text` writes out its `StagedQuote`.

A `Quote`, a `StagedQuote` and each `Stage` have a `total` that includes VAT, and a `vat` with its
`percent`, the amount that it's `charged_on` and its own `amount`.

## What's proved
**Pricing.** These hold for every quote that `price` returns, for any panel and any rates.

- A tile is charged exactly once for each treatment that its damage requires, in its own area, and for
  no other.
- A gap, or a tile marked beyond repair, is charged for one replica of its pattern. No other tile is.
- Every replica has one place in a kiln load. No load is empty or overfull, and no two loads would fit
  in the kiln together. The shares that the areas pay for a load add up to its price, and are equal to
  within a cent.
- A pattern is fired in as few loads as its own replicas need, so in one if they fit in one.
- Each damaged tile is in one area. An area is joined edge to edge, and shares no edge with another
  that's worked in the same way. Areas are in the reading order of their first tiles.
- Every loose tile is in a lifted area. A lifted area has a loose tile and no firm one, and has every
  loose tile or gap that shares an edge with one of its tiles.
- Each pattern that has a replica has one color trial, and no other pattern has any.
- An area's total is one setup, its treatments and its replicas with their firing, at the given rates.
  The amount before VAT is the sum of the quote's parts, and a minimum adds just what's short.
- A `Quote` has its treatments, color trials and treatments' minimums in the order of the rates.

**Refusals.** `price` refuses a job if a step, or a pattern on the panel, has no price. Any other
job gets a quote, unless it's too large to add up. That can't happen if it would cost less than 92
quadrillion euros, with every tile charged for everything, the job's minimum and VAT (src/ceiling.stet).
A million tiles, with a thousand treatments and a thousand patterns at a million euros each, are well
within that.

**From the map to the quote.** These are proved from the map's own text (src/map_to_quote.stet).

- `parse_map` accepts just the maps that are described above, and reads each word as the tile in its own
  row and column. So every tile before a comment is read whole, or the map is refused.
- An `X` or an `M` gets one replica of the pattern that it names, by that name's composed form, and
  nothing else gets any.
- A tile gets just the steps that its marks call for.
- A tile with an `L` is lifted, and a firm tile never is. A lifted area has an `L`, and every `L` or `M`
  that shares an edge with it.
- `parse_rates` accepts no pattern whose name has a `#`, or wouldn't be one word on a map.
- Once the JSON is decoded, `parse_rates` gives every treatment, pattern and step its composed name, and
  keeps their prices and their order. It never merges two of them. That the whole quote, or the refusal,
  is then the same in any spelling is only tested.

**Stages.** These hold for every quote in stages, for any panel, rates and stages. The proofs begin once
the stages have been read. Reading them, from `--stage` or from the lists that `price_in_stages` is
given, is only tested.

- A stage has just the areas that were asked for. Each area is in one stage or is listed as not quoted,
  and has the tiles, setup and treatments that it has in the ordinary quote.
- A replica for a quoted area is charged once, and has one place in a load, in its own stage or an
  earlier one. The stage that fires it pays for it. No other tile has a replica or a place.
- A pattern that's fired has one trial, in the first stage that needs it, and all its replicas are fired
  there, in as few loads as they need. No other pattern has a trial.
- No load is empty or overfull, and no two of a stage's loads would fit in the kiln together. A load's
  shares add up to its price, and are equal to within a cent. Its number runs on from those before it.
- A stage's amount before VAT is the sum of its parts, and each minimum adds just what that stage is
  short. The stages add up to the total.
- One stage with every area costs what the ordinary quote does. If no area is left out, so do "the same
  areas in one stage".
- Stages are refused if an area doesn't exist or is given twice, if one has no area, or if two have the
  rest. A job that `price` refuses is refused in stages too. The only other refusal is for a job that's
  too large to add up. That a job of ordinary size never gets that refusal is only tested.

**VAT.** These hold for any panel, rates and stages.

- The total of an ordinary quote, or of a stage, is its amount before VAT and the VAT on that, once, to
  the nearest cent with half a cent going up.
- VAT changes no other charge, so the amount before VAT is what the total would be without it.
- In stages, the whole job's VAT and its amount before VAT are the sums of the stages', and add up to the
  total. That VAT is within half a cent for each stage of the exact percent.

**The printed quote.** These are proved of the amounts on the report's lines. Turning them into text is
only tested.

- The listed charges and the whole job's VAT add up to the total, with or without stages.
- Unless the rate is 0, the amount before VAT and the VAT are just above the total and each stage's, and
  add up to it. They're shown nowhere else.
- An area's charges add up to that area's total, and a stage's charges and VAT to that stage's total. In
  stages, this is proved for each area and each stage written out alone. That the whole report shows
  those same totals is only tested.

**The command.** The quote that it writes is the report for the two files that it was given, in
the stages that it read. It exits with 3 if writing the quote or the help fails, and with 0 only if it
has written one of them.

Reading a map and pricing it, at once or in stages, never panic, unless memory runs out. The proofs
don't say how long a call takes, or that it ends.

## What's only tested
- Reading the rates from JSON, including `vat_percent` and the limit of two digits after a price's
  point, and that valid rates are accepted.
- The report's text: its wording and order, which charge stands on which line, the working beside it,
  the columns, the plan of the areas and the list of kiln loads. So is that writing it out never panics.
- The amount that's printed for `The same areas in one stage`, and the printed list of areas not quoted.
- That the kiln is filled by the two steps above: which load a replica goes into, its place there, and
  that the first ones pay the odd cents.
- Which stage a refusal names.
- In stages, the order of the areas and trials, the area that a replica is listed as made ahead for, the
  lines for what was made earlier, and the price in one stage, with its VAT, when some areas are left
  out.
- The messages, the exit codes 1 and 2, and that the command prints a quote for every valid job.

Apart from examples, whole quotes for generated panels and rates are compared with an independent
model. For generated jobs with up to 30 treatments and 20 patterns, the kiln's loads and the printed
quote are compared with plain versions, and the quote is added up again from its text. The same is done
in up to six stages, whose prices are compared with a model too. The built command is run on panels of
90,000 tiles, one of them with 45,000 patterns and one in 10,001 stages, and with a closed pipe, a
closed output and a full disk. The library is added to a new project, which runs the example
above.
