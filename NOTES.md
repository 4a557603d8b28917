# Notes

## Open questions
None.

## Rules that must always hold
1. A tile is charged for each treatment at most once, even when several defects require it.
2. Every tile that's quoted gets all the steps that its damage requires, and no others.
3. An original is priced for replacement only when I mark it beyond repair.
4. Every replica has one place in a paid kiln load. No load is empty or holds more than my kiln does,
   and no two loads would fit in it together, unless they're in different stages.
5. Loose tiles that touch are lifted together, and each area pays for one setup.
6. The quote adds up to the cent, with color trials and site minimums apart from the areas.
7. A pattern is fired in as few loads as its own replicas need, so in one if they fit in one.
8. A loose tile or a gap that shares an edge with a tile of a lifted area is in that area. Every lifted
   area has a loose tile, and no firm one.
9. An area's setup and treatments are charged once, in its own stage, just as in the ordinary quote. An
   area in no stage is charged nothing.
10. Every replica for a quoted area is charged once, and has one place in a load that's paid in its own
    stage or earlier. A pattern has one trial, and is fired in that trial's stage, in as few loads as
    its quoted replicas need.
11. Each stage adds up to the cent, and the stages add up to the total. One stage with every area costs
    what the ordinary quote does.
12. VAT is charged once, on everything that the client pays for, and changes no other charge.
13. Wherever VAT is shown, the amount before VAT and the VAT add up to the total below them.
14. No price that's written with a third digit after its point gets a quote.
15. Every tile that I write before a comment is read whole, or the map is refused.
16. How an accent is stored in my map or rates never changes the quote.
17. In stages, the whole job's VAT is the sum of the stages' VAT, since that's what my invoices add up
    to. It isn't rounded afresh on the whole amount.

## Other rules
- A gap is a whole missing tile, so it always gets a replica. It gets just the `gap` steps, even in a
  lifted area.
- A tile that's beyond repair gets only the `beyond_repair` steps, even if it's loose.
- A map holds one panel, so a blank line separates nothing.
- Retouching an original needs no color trial, and a trial takes no place in the kiln.
- In the order of names, capitals come before small letters, and accented letters after both.
- Loads are numbered as they're begun, and list their replicas in the order in which they went in.
- Areas are numbered in the reading order of their first tiles, which may be gaps. Treatments and color
  trials are listed in the order of the rates. An area lists its replicas in the order of their
  patterns' names, and then its shares of loads by number.
- A treatment's minimum applies only if some tile gets it. The job's minimum is applied last, so color
  trials and treatments' minimums count toward it.
- A panel with no damage costs nothing, whatever the minimums.
- A refusal gives a name, or a word from the map, in its composed form, even if the rates have it in
  JSON's escapes.
- A rates file is refused if a pattern's name is empty, or has a space or a `#`, since a map couldn't
  name it. That holds even if no tile needs it.
- A map with any other line break than LF or CR LF inside a line is refused, even in a comment. That's
  CR alone, a vertical tab, a form feed, or Unicode's next line, line separator or paragraph separator.
- A price's digits are counted as they're written, before any exponent. So `1.255e3` is refused, and
  `1.2e3` and `1200e-3` are read.
- A step that isn't among the treatments is refused, even if no tile needs it. So is an unknown or
  repeated field in the rates, and a pattern on the map that the rates don't price.
- A map that isn't UTF-8 counts as a file that can't be read, and so do such rates.
- My prices and site minimums are before VAT. VAT comes last, at `vat_percent` of the amount before VAT,
  to the nearest cent, and half a cent goes up. The total, each stage's total and the price in one stage
  include it.
- Unless `vat_percent` is 0 or left out, `Before VAT` and `VAT at 23%` go above the total and each stage's
  total, even if the VAT comes to nothing.
- `vat_percent` is written without a point, like the kiln's capacity, so `23.0` is refused.
- A job that's too large to add up only once its VAT is added is refused too.
- A stage's value is read before the files, so a malformed one or a backward range exits with 2 even if
  the map is wrong too. Its areas are checked only once the map and the rates have passed.
- An area's number is just digits, and may have leading zeros. A range may be one area, as in `2-2`.
- When two stages have the same area, the later one is named as wrong.
- A job whose ordinary quote is too large to add up is refused in stages too.
- A program that gives the library no stages gets a total of nothing, with every area not quoted.
