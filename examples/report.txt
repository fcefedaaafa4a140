Paper developer stock (1000 mL)
  At 2.0 °C: crystals
    10.15 g of sodium carbonate decahydrate
    pH 10.47, ionic strength 2.81 mol/L
  Lowest clear storage temperature: 2.9 °C (below that, crystals of sodium carbonate decahydrate)
  Dilution for 2.0 to 20.0 °C: add 50 mL of water, to make 1050 mL

Plain fixer (2000 mL)
  At 2.0 °C: clear
    pH 3.95, ionic strength 3.17 mol/L
  Lowest clear storage temperature: 0.0 °C (the table can't vouch for lower)
  Dilution for 2.0 to 20.0 °C: none needed

Potash activator (500 mL)
  At 2.0 °C: uncertain
    The concentration is 16.28 mol/L, over the table's limit of 10.
    The ionic strength is 16.27 mol/L, over the table's limit of 8.
    A rough estimate, at 2.0 °C:
      pH 12.53, ionic strength 16.27 mol/L
  Lowest clear storage temperature: none that the table can vouch for
  Dilution for 2.0 to 20.0 °C: add 523 mL of water, to make 1023 mL
