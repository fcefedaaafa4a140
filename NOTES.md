# Notes

## Rules that must always hold
1. A reaction whose charges don't balance is refused. So is a table with a species' name in one of
   README.md's three textbook forms, such as `SO42-`, `[Fe(CN)6]3-` or `Mg2+`.
2. No solid is ever reported in a negative amount.
3. A solution beyond the table's temperature or concentration range is marked uncertain, and is
   never declared clear. It's called over the concentration limit just when it really is, in any batch
   size, and after added water or a swap.
4. What's reported is a consistent mixture: nothing that I weighed out is lost or made up, the
   liquid has no net charge, and no salt is left dissolved beyond its solubility.
5. The table never decides how warm my room is.
6. If my bottle has crystals at any temperature from the night up to the room, the report shows
   crystals for it, and the run exits with 1 unless it's refused or can't print.
7. If I keep the bottle in the range of temperatures that I'm given, it stays clear.
8. If I add the water that I'm told to, the bottle stays clear from room temperature down to the
   cold night. That water is a whole number of marks, and never less than I'd be told without `--marks`.
9. Without `--marks`, I'm never told that no dilution was found if 1,000 times the volume stays clear.
10. If I put a title on the recipe that a swap prints, and run it with the same table and
    temperatures, it exits with 0. No earlier try than that one would have done.
11. Apart from rounding to the mg, that recipe has my volume, and as much as mine of every component
    but the positive ions that were swapped. It never changes a metal that's written inside a complex,
    and never brings in a stand-in that the table has no solubility for.

## Other rules
These are the ones that neither SPEC.md nor README.md gives.

### Reading the files
- The first mistake in any file stops the run before anything is printed.
- A line ends at any of Unicode's line breaks, such as a CR alone or a word processor's U+2028.
  A no-break space, or any other of Unicode's, is read as a plain one.
- A line that begins with `#` is a comment, even with no space after it. So a table's solid or chemical
  can't have a name that begins with one. Nor can it hold a colon, or be "recipe", "swap" or
  "water to make".
- Only charges are balanced. A species' name is a label, so its atoms aren't counted.
- A new species has a count of 1 in its reaction, and can't hold a negative amount of any component
  but H+. Charges go up to 9, counts to 99, and pK values to ±200.
- Ingredients' names ignore capitals and spacing, and one that's listed twice is added up. Species'
  names are exact. A volume is a whole number of mL, up to a million litres.

### Forecasts
- The concentration limit applies to the recipe as it's mixed, even if most of it then crystallizes.
  The ionic strength limit applies to the liquid that's left. There's no lower limit on either.
- Constants are never extrapolated. Beyond the table's temperatures, the estimate is for the nearest
  one that it covers.
- A bottle that's clear at night but not at some temperature up to the room's also gets a forecast for
  the coldest of those. If it has crystals in that range and no forecast so far has that verdict, the
  forecast for the coldest temperature with crystals follows them.
- If the constants make two sets of salts exactly as stable as each other, the report gives one of
  them. A salt that's exactly at its solubility may be given as clear, or as less than 0.01 g.

### Water
- Dilutions are tried in steps of 1% of the volume, or 1 mL if that's more, and last at 1,000 times the
  recipe's volume. A recipe that's too concentrated for the table is diluted into its range.
- If the bottle isn't clear once the water is rounded up to a mark, the search goes on in the same
  steps, each rounded up to a mark.

### Swaps
- A swap's weights are worked out exactly, with every digit of each molar mass, and rounded once. So a
  true half of a mg always goes up.
- An ingredient that weighs 0 g can be swapped. Its swap takes its turn, and is listed like any other.
  So it too stops the tries if its stand-in has no solubility.
- Swaps are tried for a recipe that's uncertain too, so long as the table covers the night and the room.
  If it can't be solved at night, it has no note, so a try with any note is passed over.
- A try is passed over if it has a weight that a recipe couldn't give in g, which is one of over
  9,223,372,036,854.775 g.
