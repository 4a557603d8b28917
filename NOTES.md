# Notes

## Open questions
SPEC.md leaves these to the restorer. Each says what the program does until she answers.

- **Is a gap a whole missing tile?** It's taken to be one, so it always gets a replica. A chip in a
  tile that's still there is marked as a crack or as lost glaze.
- **May patterns share a kiln load?** They do, so that the client pays for the fewest loads. A
  pattern's replicas are loaded one after another, but may be split between two loads even when they
  would fit in one. In a kiln for three, two barras and two camelias take two loads either way, but one
  camelia is fired with the barras, and pays a third of a load while the other pays a whole one.
- **What are the site minimums?** Two kinds are offered: the least that one treatment costs over the
  whole panel, and the least that the whole job costs.
- **Does a gap, or a firm tile, beside loose tiles belong to their area?** It doesn't. It's worked in
  place, in an area with its own setup.
- **Does a loose tile that's beyond repair need the `loose` steps too?** It gets only the
  `beyond_repair` steps, whatever its other marks. So an `LX` is in a lifted area, and shares that
  setup, but with the example's rates it's charged for cutting out and not for lifting.
- **Can one map hold two panels?** It can't. A blank line or a comment between two rows is skipped, so
  damage on either side of it joins into one area, with one setup.

## Rules that must always hold
1. A tile is charged for each treatment at most once, even when several defects require it.
2. Every tile gets all the steps that its damage requires, and no others.
3. An original is priced for replacement only when I mark it beyond repair.
4. Every replica has a place in a paid kiln load, and no load holds more than my kiln does.
5. Loose tiles that touch are lifted together, and each area pays for one setup.
6. The quote adds up to the cent, with color trials and site minimums apart from the areas.

## Other rules
- Retouching an original needs no color trial, and a trial takes no place in the kiln.
- Patterns go into the kiln in the order of their names, and each one's replicas in reading order.
  Capitals come before small letters, and accented letters after both.
- A load costs the same however full it is. Its replicas share that equally, and the first ones pay
  the odd cents.
- Areas are numbered in the reading order of their first tiles. Treatments and color trials are listed
  in the order of the rates.
- A treatment's minimum applies only if some tile gets it. The job's minimum is applied last, so color
  trials and treatments' minimums count toward it.
- A panel with no damage costs nothing, whatever the minimums.
- Names have to match exactly, including case and accents.
- A rates file is refused if a pattern's name is empty, or has a space or a `#`, since a map couldn't
  name it. That holds even if no tile needs it.
- A map with any other line break than LF or CR LF inside a line is refused, even in a comment. That's
  CR alone, a vertical tab, a form feed, or Unicode's next line, line separator or paragraph separator.
- A step that isn't among the treatments is refused, even if no tile needs it. So is an unknown or
  repeated field in the rates, and a pattern on the map that the rates don't price.
- A map that isn't UTF-8 counts as a file that can't be read, and so do such rates.
- No tax is added.
