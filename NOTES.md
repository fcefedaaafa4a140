# Notes

## Open questions
- **What is a table's concentration range?** The spec doesn't say how it's measured. Here a table
  gives two upper limits: on all that the recipe puts in a litre, and on the ionic strength of the
  liquid. Passing either makes a solution uncertain. There's no lower limit.
- **Which temperature is "the lowest clear" one, if a salt also comes out in the warm?** Here it's
  the bottom of the unbroken clear range around room temperature, since a bottle has to cool through
  every temperature on its way down.

## Rules that must always hold
1. A reaction whose charges don't balance is refused.
2. No solid is ever reported in a negative amount.
3. A solution beyond the table's temperature or concentration range is marked uncertain, and is
   never declared clear.
4. What's reported is a consistent mixture: nothing that I weighed out is lost or made up, the
   liquid has no net charge, and no salt is left dissolved beyond its solubility.
5. If I keep the bottle in the range of temperatures that I'm given, it stays clear.
6. If I add the water that I'm told to, the bottle stays clear from room temperature down to the
   cold night.
