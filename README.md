# Tile panel restoration quote

A library that prices the restoration of a painted tile panel from a damage map, and a small command
that drives it. The quote is by work area, with color trials and site minimums shown separately.

    stet build -o tmp/tilequote
    tmp/tilequote example/panel.txt example/rates.json

That prints [example/quote.txt](example/quote.txt). The command exits with 1 for a mistake in the map
or the rates, 2 for a wrong argument or a file that it can't read, and 3 if its output was lost.

## The damage map
Write a line for each row and a word for each tile. Every row has the same number of tiles, and `#`
begins a comment.

    M:barra  .  L   LC
    CG       G  LG  LX:camelia

| Mark | Meaning |
|-|-|
| `.` | A sound tile, or a spot that's outside the panel's outline |
| `C`, `G`, `L` | A crack, lost glaze, a loose tile. Combine them in any order. |
| `X:pattern` | Beyond repair, so it gets a replica of that pattern. `LX:pattern` is loose too. |
| `M:pattern` | A gap where a tile is missing, which also gets a replica |

Loose tiles that share an edge are one area, which is lifted. Other damaged tiles that share an edge
are one area, which is worked in place. In a quote, `r3c5` is row 3 and column 5 from the top left.

## The rates
Start from [example/rates.json](example/rates.json). Prices are in euros, to the cent.

| Field | What it holds |
|-|-|
| `treatments` | Each treatment's price `per_tile`, and optionally its `site_minimum` over the whole panel |
| `steps` | The treatments required for `crack`, `lost_glaze`, `loose`, `beyond_repair` and `gap` |
| `setup` | The price of beginning an area that's `lifted`, or one that's `in_place` |
| `patterns` | For each pattern, the price of one `replica` before firing, and of its `color_trial` |
| `kiln` | Its `capacity` in tiles, and the price `per_load` |
| `site_minimum` | Optionally, the least that a job costs |

## The library
The library is all of src/ but main.stet, and uses no files. Its entry point is `quote.price`. A
`Panel` and `Rates` are plain records, which you can parse or build yourself. In a module in src/:

```stet
import ./damage_map
import ./quote
import ./rates

pub fn print_areas(rates_json: Str) {
  priced = quote.price(damage_map.parse("L L .\n. . M:barra"), rates.parse(rates_json))
  for area in priced.areas { Console.print("{area.tiles}: {area.total}") }
}
```

`quote.price` fails with `UnpricedStep`, `UnpricedPattern` or `TooLarge`. A `Quote` says which tiles
get each treatment, and `report.text` writes one out as the command does.

## What's proved
These hold for every quote that `quote.price` returns, for any panel and any rates.

- A tile is charged exactly once for each treatment that its damage requires, and for no other.
- A gap, or a tile marked beyond repair, is charged for one replica of its pattern. No other tile is.
- Every replica has one place in a kiln load. No load is overfull, only the last may be part full, and
  the shares that the areas pay for a load add up to its price.
- Each damaged tile is in one area. An area is joined edge to edge, is all loose or all not, and
  leaves out no neighbor of its kind.
- Each pattern that has a replica has one color trial, and no other pattern has any.
- An area's total is one setup, its treatments and its replicas with their firing, at the given rates.
  The quote's total is the sum of its parts, and a minimum adds just what's short.

## What's only tested
- That a valid job gets a quote and isn't refused.
- What a tile's marks stand for: which steps they require, and whether it's damaged or loose. The
  proofs take those definitions from the code.
- That the kiln is loaded a pattern at a time, and that a load's shares are even.
- Reading the two files, and printing the quote.

Apart from examples, whole quotes for generated panels and rates are compared with an independent
model, and the built command is run on panels of 90,000 tiles.
