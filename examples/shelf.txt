recipe: Paper developer stock
metol: 3 g
sodium sulfite: 45 g
hydroquinone: 12 g
sodium carbonate monohydrate: 80 g
potassium bromide: 2 g
water to make: 1 L

recipe: Plain fixer
sodium thiosulfate pentahydrate: 480 g
sodium metabisulfite: 50 g
water to make: 2 L

recipe: Potash activator
potassium carbonate: 375 g
water to make: 500 mL
