# Notes

## Open questions
None.

## Rules that must always hold
1. A tile that's quoted is charged once for each treatment that its damage requires, even when several
   defects require it, and for no other.
2. An original is priced for replacement only when I mark it beyond repair.
3. Every replica for a quoted area is charged once, and has one place in a kiln load that's paid in its
   own stage or earlier. A pattern has one trial, and is fired in that trial's stage, in as few loads as
   its quoted replicas need. No load is empty or holds more than my kiln does, and no two loads would
   fit in it together, unless they're in different stages.
4. A lifted area has a loose tile and no firm one, and has every loose tile or gap that shares an edge
   with one of its tiles.
5. An area pays for one setup and its treatments, once, in its own stage, just as in the ordinary quote.
   An area in no stage is charged nothing. One stage with every area costs what the ordinary quote does.
6. The quote and each stage add up to the cent, with color trials and site minimums apart from the
   areas. Wherever VAT is shown, the amount before VAT and the VAT add up to the total below them. The
   stages add up to the total, and their VAT to the whole job's, since that's what my invoices add up to.
7. VAT is charged once, on everything that the client pays for, and changes no other charge.
8. No price that's written with a third digit after its point gets a quote.
9. Every tile that I write before a comment is read whole, or the map is refused.
10. How an accent is stored in my map or rates never changes the quote.

## Other rules
**Charges**
- A gap gets just the `gap` steps, even in a lifted area. A tile that's beyond repair gets just the
  `beyond_repair` steps, even if it's loose.
- Retouching an original needs no color trial, and a trial takes no place in the kiln.
- A treatment's minimum applies only if some tile gets it. The job's minimum comes after those, so they
  and the color trials count toward it.
- A panel with no damage costs nothing, whatever the minimums.
- A program that gives the library no stages gets a total of nothing, with every area not quoted.

**The printed quote**
- Areas are numbered in the reading order of their first tiles, which may be gaps. Treatments and color
  trials are listed in the order of the rates. An area lists its replicas in the order of their
  patterns' names, and then its shares of loads by number.
- In the order of names, capitals come before small letters, and accented letters after both.
- Loads are numbered as they're begun, and list their replicas in the order in which they went in.

**Reading and refusals**
- A map with any other line break than LF or CR LF inside a line is refused, even in a comment. That's
  CR alone, a vertical tab, a form feed, or Unicode's next line, line separator or paragraph separator.
- A map that isn't UTF-8 counts as a file that can't be read, and so do such rates.
- A price's digits are counted as they're written, before any exponent. So `1.255e3` is refused, and
  `1.2e3` and `1200e-3` are read.
- `vat_percent` and the kiln's capacity are written without a point, so `23.0` is refused.
- An unknown or repeated field in the rates is refused. So are a step that isn't among the treatments
  and a pattern's name that a map couldn't hold, even if no tile needs them, and a pattern on the map
  that the rates don't price.
- A job that's too large to add up is refused, even if only its VAT makes it so. If its ordinary quote
  is too large, it's refused in stages too.
- A stage's value is read before the files, so a malformed one or a backward range exits with 2 even if
  the map is wrong too. Its areas are checked only once the map and the rates have passed.
- An area's number is just digits, and may have leading zeros. A range may be one area, as in `2-2`.
- When two stages have the same area, the later one is named as wrong.
