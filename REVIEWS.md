# Reviews

## 2027-01-07, after VAT was added (d76cd93)
**No bug was found.**

### What was tried
- 20,000 random jobs through the built command, each compared line by line with a model that was written
  for this review. They had VAT from 0 to 100, kilns for 1 to 100, both minimums, prices of nothing and
  of up to a trillion euros, names that begin alike, and stages in any order with areas left out. All
  matched, and their amounts stood in one column.
- Odd rates: exponents, fractions of a cent, `null`, repeated and misspelled fields, the largest numbers,
  control characters in names, and 21 ways to write `vat_percent`. Also odd `--stage` values.
- Odd files: a byte-order mark, UTF-16, each mix of CR and LF, no-break spaces, cut short, doubled,
  swapped, piped in, and the quote given back as a map. Also a full disk.
- The library, from another project: an empty panel, uneven rows, no stages and bad stages.
- Size: 90,000 tiles with as many patterns, with 45,000 stages or with 1,000 treatments took under 2 s. A
  million tiles took under 3 s and 1 GB. The slowest job, 1,000 treatments on each of 10,000 tiles, took 4 s.

### For the owner to decide
Each of these follows README.md or NOTES.md, but could surprise you or a client. The rates are the
example's, apart from what's said.

1. **In stages, the whole job's VAT line may not be that percent of the line above it.** Take `L . L` with
   `--stage 1 --stage 2`, VAT at 23 and a job's minimum of 350.50. It prints `Before VAT  701.00` and
   `VAT at 23%  161.24`, and a client who checks gets 161.23. This is the open question in NOTES.md. The
   same rounding can show a cent as the cost of waiting: with no minimums, that job is 242.32 in two
   stages and 242.31 in one.
2. **Waiting can come out cheaper, by a kiln load.** Take a kiln for seven, no job's minimum, patterns `a`
   to `f` priced like the barra, and this map with `--stage 1 --stage 2`:

       M:a M:a M:a M:c M:c M:d M:d . M:b M:b M:b M:e M:e M:f M:f

   The total is 996.00, and the same areas in one stage cost 1066.00. Each stage fills one load, but your
   rule takes three for the two together. The client sees that it pays to split the job.
3. **A `#` in a pattern's name on the map drops the rest of its row without a word.** `M:barra#2 L L` is
   quoted as one gap, with no loose tiles. You've said that this may stay a comment. It goes unnoticed
   only if the rows still come out the same length, as in a border of one row.

### What's called proved
In a scratch copy, these four slips were made together, and `stet prove` still passed. None is in the
program. README.md now says that these parts are only tested.

- In stages, every `Area total` was printed as 0.00.
- Every stage was printed with the whole job's VAT and total.
- `The same areas in one stage` was printed with the staged total.
- `price_in_stages` took its stages in reverse order.

## 2027-01-07, a second look (1ac1cc8)
**No bug was found.** This review looked where the one above didn't, and left out what's called proved.

### What was tried
- 3,000 random jobs, each compared with itself in another form. Mirroring the panel, swapping its rows
  and columns, reordering the rates and repeating steps changed no total. With a random choice of areas,
  `The same areas in one stage` was always the ordinary quote for the map with the others rubbed out.
- 10,000 runs with a few bytes of the map or the rates spoiled. Each gave a quote or a one-line refusal,
  and none panicked.
- Prices in 32 spellings, names repeated through JSON escapes, missing lists of steps, two JSON documents
  in a file, and JSON nested a million deep. Names with combining accents, wide letters, emoji and
  invisible characters. Mistyped options, such as `--stage 1 2`, which are refused.
- Links, a loop of links, a folder, a file's name that isn't UTF-8, and a map that arrives slowly. A quote
  of 4 MB was written whole to a terminal and to a slow pipe, and a run that was interrupted didn't give 0.
- The library, from another project: rates saved as JSON and read back, a tile with no defects, and
  patterns whose names are empty or try to forge a line of the quote.
- Awkward shapes: a winding chain of 180,000 gaps with one loose tile at its end, 700 batches of different
  sizes, one load of 100,000 replicas nearly all made ahead, and one column of 200,000 areas. Each took
  under 1 s, and 5,000 stages with 210 treatments each took 3.3 s.

### For the owner to decide
Each of these follows README.md or NOTES.md. The rates are the example's, apart from what's said.

1. **A price with a Portuguese thousands point can be read as a thousandth of itself, with no warning.**
   With the figura's replica at `1.200`, in quotes or not, `M:figura` is charged `1 x 1.20`. With
   `"site_minimum": 1.200`, the example costs 842.50 and not 1200.00, and nothing on the quote shows why.
   That's what the number means in JSON. But `1.255` is refused with "must have at most 2 digits after
   the point", so you may want a third digit refused even when it's 0.
2. **Names that look the same can be different patterns.** The `é` of `camélia` can be stored as one
   character, or as `e` and an accent (U+0301), as it may be in pasted text. If the map has one and the
   rates the other, you're told that `"camélia"` isn't in the rates, though you can see it there. If the
   rates and the map have both, they get a color trial each, and can be fired in different loads.
3. **Less damage can cost more.** `L L L . L L L` is 395.00, with two setups, and `L L L L L L L` is 367.50.
   The quote doesn't point out where lifting a sound tile would be cheaper for the client.
