# darkroom

darkroom is a command for people who mix their own stock solutions, and find crystals in the bottles
after a cold night. You give it your recipes and a table of acid and solubility constants, and it solves
each solution's equilibrium. It tells you which salts come out, the lowest temperature at which the
bottle stays clear, and how much water would prevent the crystals. It can also find how much of a salt
to [swap](#swaps) for another instead.

## Running it
Build the command in this folder, and give it a table and a file of recipes:

    stet build -o darkroom
    ./darkroom examples/constants.txt examples/shelf.txt --cold 2

The [report](examples/report.txt) begins:

    Paper developer stock (1000 mL)
      At 2.0 °C: crystals
        10.15 g of sodium carbonate decahydrate
        pH 10.47, ionic strength 2.81 mol/L
      Lowest clear storage temperature: 2.9 °C (below that, crystals of sodium carbonate decahydrate)
      Dilution for 2.0 to 20.0 °C: add 50 mL of water, to make 1050 mL

**The example table's numbers are approximate, and haven't been checked against a source.** Use your
own before you rely on an answer.

At each temperature, a bottle gets one of three verdicts. It's `clear` if nothing comes out, it has
`crystals` if something does, and it's `uncertain` if the table can't vouch for an answer. On this page,
a bottle *stays clear* if it's clear at every tenth of a degree from the cold night up to the room's
usual temperature. Its lowest clear storage temperature is the bottom of its *storage range*, an unbroken
range of clear temperatures, since a bottle has to cool through every one on its way down.

| Option | What it does |
|-|-|
| `-c`, `--cold DEGREES` | This is the coldest that the room gets, in °C to one decimal. The default is 5. |
| `-r`, `--room DEGREES` | This is the room's usual temperature, which can't be below `--cold`. The default is 20, or `--cold` if that's warmer, whatever the table covers. With a table that stops at 10 °C, no recipe passes as clear unless you say `--room 10` or less. |
| `--marks ML` | This is the mL between your graduate's marks, a whole number from 1 to 1000. The water to add is [rounded up](#marks) to a multiple of it. The default is 1, which rounds nothing. |
| `--details` | This also lists the dissolved species, and how near each salt is to coming out. |

The command exits with 0 if every recipe stays clear, with 1 if any has crystals at any tenth of a degree
in that range, and otherwise with 3, since some recipe is uncertain. The report shows those crystals, even
if the night itself is uncertain. A rough estimate that lists crystals is still only uncertain, so a 3
doesn't rule them out. It exits with 2 if a file or an option is refused, or the report can't be printed.

## The table
The table says which species and salts can form, and how readily at each temperature. Here and in a
recipe, `# ` begins a comment. This is a whole table for sodium carbonate:

    temperatures: 0 10 20 30
    max concentration: 10
    max ionic strength: 8
    activity: debye-huckel
    components: Na+ CO3-2

    acid: H2O = H+ + OH-     | 14.94 14.53 14.17 13.83
    acid: HCO3- = H+ + CO3-2 | 10.63 10.49 10.38 10.29
    solid: washing soda | 286.14 | 2 Na+ + CO3-2 + 10 H2O | 1.28 0.67 0.09 -0.56
    chemical: sodium carbonate | 105.99 | 2 Na+ + CO3-2

| Line | What it gives |
|-|-|
| `temperatures` | Two or more, rising, from -50 to 100 °C. Every pK list has a value for each. |
| `max concentration` | The most that the table covers, as mol/L of all the components together. A mole of sodium carbonate counts as three. A recipe that's exactly at the limit, by the numbers as they're written, is covered. |
| `max ionic strength` | The most that it covers in the liquid, in mol/L. |
| `activity` | The model that the constants were fitted with: `ideal`, or `debye-huckel` for log γ = -A z² √I / (1 + 1.5 √I). |
| `components` | The ions and molecules that all else is built from, apart from `H+` and `H2O`. |
| `acid` or `complex` | A reaction and its pK values. Each brings in one new species. Water's own is required. |
| `solid` | A salt that may crystallize: its name, g/mol, what it dissolves into, and its pKsp values. |
| `chemical` | Something that's only weighed out: its name, g/mol, and what it dissolves into. |

The `+` between terms has spaces around it. A charge's size follows its sign, as in `Mg+2` and `SO4-2`,
and not as in a textbook. So a species' name is refused if it ends in a `+` or `-` that comes just after:
- two or more digits, as in `SO42-` or `S2O32-`;
- a digit that follows `]`, as in `[Fe(CN)6]3-`;
- a digit with only one element's symbol before it (a capital and at most one small letter), as in
  `Mg2+`, `S2-` or `I3-`.

If it really has a single charge, put it in square brackets, as in `[I3]-`. Any other name that ends in
a sign has one charge, like `NH4+`, `HCO3-` and `B(OH)4-`. No rule can tell every textbook name from
those, so **`EDTA4-` still has one charge.** Write `EDTA-4`.

pK is -log₁₀ K for the reaction as it's written, in mol/L. Between two temperatures it's taken as
linear in 1/T. Beyond the table's temperatures or either limit, a solution is *uncertain*, and any
figures for it are labeled as a rough estimate. No water is advised if the night or the room is beyond
the table.

Before crystals are reported, the mixture with everything dissolved is tested. If it has no solid past
saturation, it's reported instead, subject to the table's range as usual, and the crystals aren't
mentioned. That can happen with highly charged ions. Their complexes can even make several mixtures with
everything dissolved consistent, and then the one with the highest ionic strength is the one that counts.

## Recipes
You can name several files, and each can hold several recipes. Ingredients are the table's chemicals
and solids, weighed in mg, g or kg. `water to make` is the final volume, in mL or L.

    recipe: Soda
    sodium carbonate: 150 g
    water to make: 1 L

## Marks
`--marks` rounds the water up to an amount that you can measure. With the example table and `--cold 4`,
200 g of sodium carbonate in 1 L needs 1286 mL. With `--marks 50`, the report says:

      Dilution for 4.0 to 20.0 °C: add 1300 mL of water, to make 2300 mL

It's the water to add that's rounded, and not the volume to make. Nothing else in the report changes,
and nor does the exit code. You may be told a whole mark more than you need: where 1000 mL would just do,
the search may find 1015 mL, which `--marks 1000` makes 2000 mL.

More water can bring a solid out, so the rounded amount is checked too. If the bottle isn't clear there,
you're given a later mark at which it is. That can be far more water, so if it looks too much, run
without `--marks` to compare. The line ends with `none found` if no mark is found that makes at most
1,000 times the recipe's volume. The last such mark is tried last, unless it's less water than you'd be
told without `--marks`.

## Swaps
Water spoils a concentrate. To keep one at full strength, name an ingredient and a stand-in for it from
the table, anywhere after the recipe's title:

    recipe: Soda
    sodium carbonate: 200 g
    swap: sodium carbonate | potassium carbonate
    water to make: 1 L

With the example table and `--cold 4`, the report ends:

      Dilution for 4.0 to 20.0 °C: add 1286 mL of water, to make 2286 mL
      Swap for 4.0 to 20.0 °C: 66% of sodium carbonate
        sodium carbonate: 68 g
        potassium carbonate: 172.127 g
        water to make: 1000 mL

That's the whole new recipe, and it only needs a title. The rest of the report, and the exit code, are
still for the recipe as you wrote it.

A swap goes by what the table says that each of the two dissolves into. Apart from water, they may differ
only in positively charged components, other than H+, that are written there as terms of their own. The
rest has to be the same components in the same proportions, and the stand-in is weighed to supply just as
much of it. So a carbonate can replace a carbonate, whatever its water, but a bicarbonate can't. And the
iron inside `Fe(CN)6-4` has to match, so neither ferricyanide nor cyanide can replace a ferrocyanide.

**A metal that's written as its own term can be swapped away.** If your table gives potassium ferrocyanide
as `4 K+ + Fe+2 + 6 CN-`, then potassium cyanide is accepted in its place. Write `4 K+ + Fe(CN)6-4`.

A recipe can have any number of swaps, and they can share a stand-in. But an ingredient can't be swapped
twice, and no name can be both swapped and a stand-in.

The tries replace 1%, 2% and so on up to 100% of the first swap's ingredient, and then keep that and do
likewise with the next. Each name's weight is added up and rounded to the nearest mg, halves up. The
advice is the first try that's clear at those weights, at every tenth of a degree from the night up to
the room. A try is passed over if its report's note would name a component that your recipe's doesn't,
since the table can't judge it.

The tries stop before the first swap whose stand-in has no solubility. It has one if some solid in the
table dissolves into just the same components, H+ included, in the same proportions, water aside. So
potassium carbonate has its hydrate's. If no try is advised, the line ends with the first of these to apply:
- `none needed`, if the recipe already stays clear;
- `uncertain, since the table doesn't cover all of that`, if the night or the room is beyond the table;
- `none found, and the table has no solubility for` that stand-in, if the tries stopped there;
- `none found`, if no try will do.

## What it leaves out
- "Clear" means that none of the table's solids forms. It knows no other salts, and no ice. There's a
  note if a component is in none of the solids that could form, but none if just one pair of ions is
  missing while each has another salt, as potassium thiosulfate is from the example. A stand-in needs a solubility of its
  own, but before you trust a swap, check that the table has the other salts that it could form.
- The answers are for equilibrium in a closed bottle, and have no safety margin. A real one may stay
  supersaturated for a while, or oxidize.
- Gas gets no warning. A carbonate with acid can be `clear`, yet build up pressure in a closed bottle.
- A trace of sediment counts as crystals. So as little as 5 mg of calcite hides the storage temperature
  and the dilution for the real crop.
- A swap rounds an ingredient of under 0.5 mg away, and can seem to work for that reason alone.
- The water that's advised is only checked at that volume. More can break up a complex or shift the
  pH, and bring a solid out. Likewise, swapping more than is advised can bring out other crystals.
- The liquid's volume is taken as fixed, and water's activity as 1. A heavy crop of a hydrate takes
  water with it, so it will weigh more than is reported: about 250 g where the example gives 217 g, for
  150 g/L of sodium carbonate at 0 °C.

## What's proved
The compiler proves these rules for every run that doesn't crash. They take the files and options as they
were read, and say nothing of the temperatures between two tenths. They're about the program's verdicts:
that the chemistry behind a verdict is right is [only tested](#whats-only-tested).

- **Charges.** A reaction whose charges don't balance is refused, and the whole table with it. One that
  balances is never called unbalanced. Each charge is read from the end of the species' name. No accepted
  table has a name that's caught by the check for textbook charges.
- **Crystals.** None has a negative weight. Those that are listed are exactly the solids in the solved
  mixture, however little there is of one, weighed for the whole bottle. A bottle with any is never
  clear. Every solid and species in the table that the recipe has the parts for is taken into account.
- **The table's range.** A solution that's colder, warmer or more concentrated than the table, or over
  its ionic strength, is uncertain and never clear. Any other that's solved gets a definite verdict.
  It's called over the concentration limit just when its moles are more than the limit allows in its
  volume, with no rounding.
- **Crystals on the way down.** If the verdict is "crystals" at any tenth of a degree from the night up
  to the room, the report shows a forecast with that verdict, whatever is uncertain elsewhere. Unless
  the run fails, it then exits with 1. A rough estimate never gives a recipe that verdict.
- **The storage range.** The bottle is clear at every tenth of a degree in the range, which stops only at
  the table's end or at a temperature that isn't clear. It's the range around the room's temperature
  (or the nearest that the table covers), or else the next above, or else the next below. It's only
  missing if no temperature in the table is clear.
- **The water.** With the water that's advised, the bottle stays clear. None is needed just when the
  bottle does so already, and the answer is uncertain just when the night or the room is beyond the table.
  For any lower mark, the bottle fails to stay clear at that volume, or at one less than 1% below it.
  "None found" means the same of every mark below 1,000 times the volume, so the search can miss a band of
  clear volumes that's narrower than 1%. But without `--marks`, it's never said if 1,000 times the volume
  stays clear.
- **Marks.** The water is a whole number of marks, makes at most 1,000 times the volume, and is never
  less than without `--marks`. It's that amount rounded up, whenever that's within the limit and stays
  clear. If there's an amount without `--marks`, and the last mark within the limit is no less than that
  and stays clear, you're never told "none found".
- **Which swaps are allowed.** One chemical can stand in for another just when, in the right amounts,
  the two supply the same H+, negative ions, molecules other than water, and positive ions that are
  written inside complexes, and at least one of those. No accepted recipe swaps an ingredient twice, or
  has a name that's both swapped and a stand-in.
- **The swap that's advised.** The new recipe has your volume, and stays clear at its rounded weights.
  Its note names no component that your recipe's doesn't, and no earlier try would have done. The
  stand-in of each swap that it uses has a solubility in the table. The search only finds none if no try
  would do before the first stand-in that has no solubility, and it then names that one, if there is one.
  None is needed just when your recipe stays clear, and the answer is uncertain just when the night or the
  room is beyond the table.
- **A swap's weights.** Before it's rounded, a stand-in's weight supplies exactly the H+, negative ions,
  molecules and metals in complexes that were taken out. Adding two weights is exact, and rounding is to
  the nearest, halves up.
- **The report.** Unless the run fails, every recipe that's read is reported, for the `--cold`, `--room`
  and `--marks` that were given or their defaults. The table has no say in those. The report has that
  night's verdict, a line for each crystal, the storage range, the water, and a line for each of a swap's
  weights. The range's top is only left out if it's the table's. Apart from `--help`, the exit code is
  only 0 if the whole report was printed, and every recipe stays clear.

## What's checked on every call
The solver isn't proved, so the program checks each mixture that it finds. The mixture has to conserve
its components, have no net charge, have the ionic strength that it was solved at, and have just the
solids that saturate it, to one part in 10⁸. If none passes, the bottle is uncertain. It's proved that no
forecast skips this check, and that the check holds each solid to that limit.

## What's only tested
- **The chemistry.** Every verdict rests on the solver finding an answer, and the right one for the
  table. Only tests cover that. It includes turning reactions into formulas, interpolating the constants,
  the activity model and the ionic strength, turning weights and water into moles and concentrations,
  choosing the mixture with everything dissolved, and the other parts of the check above.
- **Reading.** Tests cover splitting the files into lines, fields and terms, reading their numbers,
  missing no ingredient or acid on the way, and refusing a bad option. They check that just the three
  textbook forms are refused as such, that a good swap's line is accepted, and that one for a missing
  ingredient isn't.
- **Swaps.** Tests check that the printed weights are rightly worked out from the proved steps and the
  table's molar masses, and that the printed recipe reads back and exits with 0. They also check that a
  try is only passed over for its weights if one is too large to read back.
- **The report.** Tests cover the rounding of figures, which components a note names, the wording of a
  swap's lines and the report's other words, `--details`, and the rest of the rules for the exit code.
  They check that `--marks` changes nothing but the water, and that the search for water is quick.

The tests use cases that were worked out separately, random tables of competing salts, and random recipes
that are checked against two tables' reactions as they're written, from -30 to 100 °C. For one uncharged
solid, the report and the exit code are compared with a separate, plain model. So is a swap's advice, for
random recipes of simple salts.

To run the proofs and the tests, use `stet prove --thorough` and `stet test --thorough --scripts`.
