# An example table. Its numbers are approximate and haven't been checked against a source, so
# replace them with your own before you rely on it. Each solid's pK values are fitted to its rough
# solubility in plain water under the activity model below. Those for metol are the least sure.

temperatures: 0 10 20 30
max concentration: 10
max ionic strength: 8
activity: debye-huckel

# Metol is the free base, and H2Q is hydroquinone.
components: Na+ K+ Br- SO3-2 SO4-2 S2O3-2 CO3-2 B(OH)3 Ac- H2Q Metol

#                                           pK at 0      10     20     30 °C
acid: H2O = H+ + OH-                            | 14.94  14.53  14.17  13.83
acid: HSO3- = H+ + SO3-2                        |  7.10   7.13   7.17   7.21
acid: SO2 + H2O = H+ + HSO3-                    |  1.63   1.72   1.81   1.90
acid: HSO4- = H+ + SO4-2                        |  1.68   1.80   1.92   2.05
acid: HCO3- = H+ + CO3-2                        | 10.63  10.49  10.38  10.29
acid: CO2 + H2O = H+ + HCO3-                    |  6.58   6.46   6.38   6.33
acid: B(OH)3 + H2O = H+ + B(OH)4-               |  9.51   9.38   9.28   9.19
acid: HAc = H+ + Ac-                            |  4.78   4.76   4.76   4.76
acid: H2Q = H+ + HQ-                            | 10.2   10.1   10.0    9.9
acid: HQ- = H+ + Q-2                            | 11.9   11.8   11.7   11.6
acid: MetolH+ = H+ + Metol                      |  6.3    6.1    5.9    5.7
acid: Metol = H+ + MetolO-                      | 10.7   10.6   10.4   10.3

#      name                              g/mol    dissolves into                      pK at 0     10     20     30 °C
solid: sodium sulfite heptahydrate     | 252.15 | 2 Na+ + SO3-2 + 7 H2O                |  0.70   0.39   0.09  -0.21
solid: sodium carbonate decahydrate    | 286.14 | 2 Na+ + CO3-2 + 10 H2O               |  1.28   0.67   0.09  -0.56
solid: sodium bicarbonate              |  84.01 | Na+ + HCO3-                          |  0.57   0.44   0.32   0.22
solid: sodium sulfate decahydrate      | 322.20 | 2 Na+ + SO4-2 + 10 H2O               |  1.98   1.34   0.55  -0.20
solid: sodium thiosulfate pentahydrate | 248.18 | 2 Na+ + S2O3-2 + 5 H2O               | -0.32  -0.47  -0.60  -0.73
solid: sodium acetate trihydrate       | 136.08 | Na+ + Ac- + 3 H2O                    | -0.65  -0.72  -0.79  -0.89
solid: sodium bromide dihydrate        | 138.92 | Na+ + Br- + 2 H2O                    | -1.09  -1.13  -1.16  -1.20
solid: potassium bromide               | 119.00 | K+ + Br-                             | -0.68  -0.75  -0.80  -0.84
solid: potassium sulfite               | 158.26 | 2 K+ + SO3-2                         | -1.01  -0.99  -0.97  -0.94
solid: potassium sulfate               | 174.26 | 2 K+ + SO4-2                         |  1.77   1.55   1.38   1.24
solid: potassium carbonate hydrate     | 330.46 | 4 K+ + 2 CO3-2 + 3 H2O               | -2.44  -2.44  -2.44  -2.44
solid: potassium bicarbonate           | 100.12 | K+ + HCO3-                           | -0.18  -0.32  -0.46  -0.57
solid: boric acid                      |  61.83 | B(OH)3                               |  0.37   0.23   0.10  -0.02
solid: borax                           | 381.37 | 2 Na+ + 2 B(OH)3 + 2 B(OH)4- + 3 H2O |  6.18   5.29   4.15   3.17
solid: hydroquinone                    | 110.11 | H2Q                                  |  0.45   0.33   0.21   0.09
solid: metol                           | 344.38 | 2 MetolH+ + SO4-2                    |  3.29   3.09   2.91   2.74
solid: metol base                      | 123.15 | Metol                                |  1.25   1.14   1.02   0.89

chemical: sodium sulfite               | 126.04 | 2 Na+ + SO3-2
chemical: sodium metabisulfite         | 190.11 | 2 Na+ + 2 HSO3-
chemical: sodium carbonate             | 105.99 | 2 Na+ + CO3-2
chemical: sodium carbonate monohydrate | 124.00 | 2 Na+ + CO3-2 + H2O
chemical: sodium sulfate               | 142.04 | 2 Na+ + SO4-2
chemical: sodium hydroxide             |  40.00 | Na+ + OH-
chemical: potassium carbonate          | 138.21 | 2 K+ + CO3-2
chemical: potassium hydroxide          |  56.11 | K+ + OH-
chemical: acetic acid                  |  60.05 | HAc
