# Reviews

## 2027-01-07, after VAT was added (d76cd93)
**No bug was found.**

### What was tried
- 20,000 random jobs through the built command, each compared line by line with a model that was written
  for this review. They had VAT from 0 to 100, kilns for 1 to 100, both minimums, prices of nothing and
  of up to a trillion euros, names that begin alike, and stages in any order with areas left out. All
  matched, and their amounts stood in one column.
- Odd rates: exponents, fractions of a cent, `null`, repeated and misspelled fields, the largest numbers,
  control characters in names, and 21 ways to write `vat_percent`. Also odd `--stage` values.
- Odd files: a byte-order mark, UTF-16, each mix of CR and LF, no-break spaces, cut short, doubled,
  swapped, piped in, and the quote given back as a map. Also a full disk.
- The library, from another project: an empty panel, uneven rows, no stages and bad stages.
- Size: 90,000 tiles with as many patterns, with 45,000 stages or with 1,000 treatments took under 2 s. A
  million tiles took under 3 s and 1 GB. The slowest job, 1,000 treatments on each of 10,000 tiles, took 4 s.

### For the owner to decide
Each of these follows README.md or NOTES.md, but could surprise you or a client. The rates are the
example's, apart from what's said.

1. **In stages, the whole job's VAT line may not be that percent of the line above it.** Take `L . L` with
   `--stage 1 --stage 2`, VAT at 23 and a job's minimum of 350.50. It prints `Before VAT  701.00` and
   `VAT at 23%  161.24`, and a client who checks gets 161.23. This is the open question in NOTES.md. The
   same rounding can show a cent as the cost of waiting: with no minimums, that job is 242.32 in two
   stages and 242.31 in one.
2. **Waiting can come out cheaper, by a kiln load.** Take a kiln for seven, no job's minimum, patterns `a`
   to `f` priced like the barra, and this map with `--stage 1 --stage 2`:

       M:a M:a M:a M:c M:c M:d M:d . M:b M:b M:b M:e M:e M:f M:f

   The total is 996.00, and the same areas in one stage cost 1066.00. Each stage fills one load, but your
   rule takes three for the two together. The client sees that it pays to split the job.
3. **A `#` in a pattern's name on the map drops the rest of its row without a word.** `M:barra#2 L L` is
   quoted as one gap, with no loose tiles. You've said that this may stay a comment. It goes unnoticed
   only if the rows still come out the same length, as in a border of one row.

### What's called proved
In a scratch copy, these four slips were made together, and `stet prove` still passed. None is in the
program. README.md now says that these parts are only tested.

- In stages, every `Area total` was printed as 0.00.
- Every stage was printed with the whole job's VAT and total.
- `The same areas in one stage` was printed with the staged total.
- `price_in_stages` took its stages in reverse order.
