# Reviews

## 2027-01-07, of 138f847
Two bugs, both at the very edge of a limit. Neither calls a cloudy bottle clear. The cases use
examples/constants.txt and the default options, unless they say otherwise.

### Bugs, worst first
**1. A recipe that's exactly at the table's concentration limit is called over it, in some batch sizes.**

    recipe: Bromide, 5 mol/L
    sodium bromide dihydrate: 694.6 g
    water to make: 1 L

- Right answer: `clear`, `none needed`, exit 0. That's 5 × 138.92 g, so exactly 10 mol/L of components,
  and README.md says that `max concentration: 10` is "the most that the table covers". The program
  gives that answer for the same solution as 69.46 g in 100 mL.
- What it did: `uncertain`, "The concentration is 10.00 mol/L, over the table's limit of 10.", no storage
  temperature, `add 10 mL of water`, exit 3.
- It can also turn sure crystals into a doubt. 353.3 g of sodium carbonate in 1 L has `crystals` and exits
  with 1, but 1059.9 g in 3 L is `uncertain` and exits with 3. Of 80 recipes at the limit, 19 were called
  over it.

**2. It says `none found, up to 1000 times the volume` when a little under 1,000 times would do.**
With this table, take `x: 199 g` and `water to make: 2 L`:

    temperatures: 0 30
    max concentration: 10
    max ionic strength: 8
    activity: ideal
    components: X
    acid: H2O = H+ + OH- | 14 14
    solid: x | 100 | X | 3 3

- Right answer: water to make between 1,990 and 2,000 L. A litre holds 0.1 g, so every volume from 995
  times up is clear, which is no narrow band. The program itself calls 1991 L and 2000 L clear.
- What it did: `none found, up to 1000 times the volume`. Yet the same solution as 99.5 g in 1 L is told
  to add 996709 mL. Nobody would pour that much, so the harm is small.

### Gaps that could hurt a user, for the owner to decide
Each of these was seen, and follows a ticket or NOTES.md, so none is counted as a bug.
1. **A trace of an ion lets a swap through that the table can't judge.** Add `Li+` and `chemical: lithium
   carbonate | 73.89 | 2 Li+ + CO3-2` to the table. At `--cold 4`, swapping 200 g/L of sodium carbonate for
   it gives `none found`. With 1 mg of it in the recipe too, the advice is 92 g/L, several times what really
   dissolves. The only warning is the note on Li+.
2. **A swap can advise a salt that the table has no solubility for, with no note at all.** Make potassium
   sulfate a `chemical`. A litre with 180 g of sodium sulfate and 1 g of potassium bromide is told to swap
   to 159 g of it, where the whole table says `none found`. That a missing pair gets no note was settled
   before there were swaps, but now the program proposes the pair itself.
3. **`--marks` can advise a whole mark more than is needed.** At `--cold 4`, 176 g of sodium carbonate in
   1 L is clear with 1000 mL added. The advice is 1015 mL, which becomes 1050 with `--marks 50`, and 2000
   with `--marks 1000`. The ticket asks for just that, but README.md called it the least mark, to within 1%.
4. **`--marks` can advise far more water than rounding up would, without saying why.** This is NOTES.md's
   open question. The silver bath in src/storage.tests needs 553 mL, and is told 79750 mL with `--marks 250`.
5. **A swap can seem to work only because an ingredient was rounded away.** Add silver nitrate and solid
   silver bromide (pKsp 13.6 to 12.1) to the table. A litre with 0.4 mg of the nitrate and 2 g of potassium
   bromide is cured by swapping "1% of potassium bromide", but the new recipe simply has no silver.
6. **Ice gets no warning.** With a table that goes down to -30 °C, plain water is `clear` there.

The owner has already accepted two others, which are as README.md says. A name like `Cit3-` has one
charge, so `Na+ + Cit3-` is accepted, and 400 g/L of it is `clear` at a strength of 1.55, where the true one
is 9.30. And a heavy crop of a hydrate is underweighed.

### What was tried, and found right
- 6,000 random recipes, on the example table and on one with 12 more components, among them silver, iron,
  aluminium and EDTA. All were solved. A separate script checked the printed figures against the balances
  and constants, as far as their digits allow.
- Each of those again with a `--marks` from 1 to 1000, which changed only the dilution line. All 1,285
  advised dilutions and all 200 advised swaps were run as recipes, and exited with 0.
- The edges of `--marks`, `--cold` and `--room`; weights from 1 ng to 9 × 10¹² kg; 1 mL and a million litres;
  pK values of ±200; and `nan`, `inf`, decimal commas and other odd numbers.
- Odd comments, byte order marks, UTF-16 and Latin-1; a file that's cut short, doubled, linked or piped; the
  report as input; and a full disk. Each was read rightly or refused with a message.
- Speed: test/large.sh took 30 s, and its input 35 s with `--marks 1000`. 1,200 recipes took 53 s.

## 2027-01-07, of 3450f5b
A second look at the same code, where the first didn't go. It found one more bug, which takes an unusual
salt, and calls a clear bottle cloudy. The tables that were added for these cases have made-up constants.

### The bug
**A salt of highly charged ions is said to crystallize, when at equilibrium it's all dissolved.**
With this table, take `salt: 50 g` and `water to make: 1 L`, at `--cold 20`:

    temperatures: 0 30
    max concentration: 10
    max ionic strength: 8
    activity: debye-huckel
    components: M+3 X-4
    acid: H2O = H+ + OH- | 14 14
    solid: salt | 1000 | 4 M+3 + 3 X-4 | 23.7 23.7

- Right answer: `clear`, `none needed`, exit 0. All dissolved, its ionic strength is 2.10, and README.md's
  activity formula makes it just 11% saturated. The mixture that's reported is consistent too, but by that
  formula it has about 195 J more free energy, and README.md says that "the answers are for equilibrium".
- What it did: `crystals`, `48.64 g of salt`, `add 35719 mL of water`, exit 1, with no doubt given.
- Its own figures show the jump: the bottle is clear and 7.7% saturated at 24.4 °C, and has 47.99 g of
  crystals at 24.3 °C.
- It was only seen with this made-up salt, and in none of the recipes below, so the harm is small.

### Gaps that could hurt a user, for the owner to decide
Each of these was seen, and follows a ticket or README.md, so none is counted as a bug.
1. **A swap can change a negative ion, if the table builds it from a metal.** With `Fe+2`, `Fe+3` and `CN-`
   as components, the iron in `Fe(CN)6-4` counts as a positive ion. So `swap: potassium ferrocyanide |
   potassium ferricyanide` is accepted, and 100 g/L at `--cold 0` was told to swap 18%. With potassium
   cyanide named as the stand-in, the advice was 86.027 g of it. Neither has a note, and README.md's
   "A swap changes only positive ions" would lead a member to expect a refusal.
2. **Gas gets no warning.** With the example table, 106 g of sodium carbonate and 130 g of acetic acid in
   1 L is `clear`, and exits with 0. That's for a closed bottle with 0.89 mol/L of dissolved CO2, which
   takes some 20 atmospheres to hold at 20 °C. Only `--details` lists the CO2.
3. **A trace of sediment hides the advice on the real crop.** Add `Ca+2` and calcite (pKsp 8.38 to 8.51) to
   the example table. 150 g/L of sodium carbonate keeps down to 13.6 °C. With 5 mg of calcite too, less than
   hard tap water brings, it gets no storage temperature, and is told to add 54739 mL.
4. **A narrow band of clear volumes is missed, or advised with no warning.** Take an ideal table with KCl
   (pKsp 0), AgCl (pKsp 10) and `AgCl3-2` (pK 5), and a litre with 100 g of KCl. With 1.92 mg of AgCl it's
   told to add 423030 mL, though 342 mL would do. With 1.915 mg it's told to add 345 mL, and has a trace of
   crystals again at 348 mL.

### What was tried, and found right
Most of this used a table of 23 components and 49 solids, with rival hydrates, double salts, polyborates,
and the ions of toners and bleaches.
- 2,400 random recipes, against a separate solver with 60 digits: the verdict, the crystals, the pH, both
  ends of the storage range, and the advised water and 1% less. It agreed on 2,298, and gave no answer of
  its own for the other 102, which are unchecked.
- All 2,278 pairs of its substances, in exact mole ratios. None was reported as unsolved.
- 1,000 recipes again, with the components and solids shuffled and every reaction written backwards.
  No figure or verdict changed.
- All 4,489 possible swap lines, against the ticket's rule. For 155 recipes that needed one of their one to
  three swaps, every try was weighed in exact fractions and run as a recipe. The advice matched each time.
- Empty recipes, a `#` in a title or after a weight, a repeated option, and a room just beyond the table.
- Speed on a table the size of a published database: 30 recipes took 6 s with 1,100 solids, and 20 s
  with 5,000.
