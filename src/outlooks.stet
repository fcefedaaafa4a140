// All that's reported about one recipe.
import ./constants { Celsius, Constants }
import ./coolings { Cooling }
import ./cures { Cure }
import ./dilutions { Dilution, Marks }
import ./forecasts { Forecast, Verdict }
import ./recipes { Recipe }
import ./storage { Span }

// The temperatures that a bottle will see: from the coldest night up to room temperature. If the
// room's isn't given, it's 20 °C, or the night's if that's warmer.
pub fn expected_span(cold: Celsius, room: Celsius?) -> Span {
  claim result.low == cold
  claim if room is some(given) { result.high == given } else { result.high >= cold }

  Span { low: cold, high: room else max(20, cold) }
}

pub data Outlook {
  expected: Span,
  cooling: Cooling,
  keeping: Keeping?,  // None if it isn't clear at any of the table's temperatures.
  dilution: Dilution,
  cure: Cure?,  // None if the recipe has no swap.
}

pub fn Outlook.new(known: Constants, recipe: Recipe, expected: Span, marks: Marks) -> Outlook {
  require expected.low <= expected.high

  // Each part is for this recipe and these temperatures, and its own function claims the rest.
  claim result.expected == expected
  claim identical(result.cooling, Cooling(known, recipe, expected))
  claim identical(result.keeping, Keeping(known, recipe, known.nearest_covered(expected.high)))
  claim result.dilution == dilutions.find(known, recipe, expected, marks)

  // The verdict and the advice on water agree.
  claim (result.dilution is :water(0)) == (result.verdict() == :clear)

  // Just the recipes with a swap are searched, and over the same temperatures.
  claim (result.cure is none) == recipe.swaps.is_empty()
  claim if result.cure is some(cure) { identical(cure, cures.find(known, recipe, expected)) }

  Outlook {
    expected,
    cooling: Cooling(known, recipe, expected),
    keeping: Keeping(known, recipe, known.nearest_covered(expected.high)),
    dilution: dilutions.find(known, recipe, expected, marks),
    cure: if recipe.swaps.is_empty() { none } else { cures.find(known, recipe, expected) },
  }
}

pub fn Outlook.verdict(self) -> Verdict { @cooling.verdict() }

// The range of temperatures to store a bottle in.
pub data Keeping {
  span: Span,
  just_below: Forecast,  // Shows why the span goes no lower.
}

fn Keeping.new(known: Constants, recipe: Recipe, room: Celsius) -> Keeping? {
  require known.coldest() <= room <= known.warmest()

  // The bottle stays clear in the storage range, which goes as far as it can each way.
  claim if result is some(Keeping { span, just_below }) {
    known.coldest() <= span.low <= span.high <= known.warmest()
      and storage.stays_clear(known, recipe, recipe.volume, span)
      and identical(just_below, Forecast(known, recipe, recipe.volume, span.low - 0.1))
      and just_below.verdict() != :clear
      and (span.high == known.warmest()
        or not storage.is_clear(known, recipe, recipe.volume, span.high.units + 1))
  }

  // It's the range around the room's temperature, or else the next above, or else the next below.
  claim if storage.is_clear(known, recipe, recipe.volume, room.units) {
    result is some(keeping) and keeping.span.low <= room <= keeping.span.high
  }

  claim if result is some(keeping) { storage.is_first_choice(known, recipe, keeping.span, room) }

  claim if result is none {
    every tenths in known.coldest().units..known.warmest().units + 1 {
      not storage.is_clear(known, recipe, recipe.volume, tenths)
    }
  }

  span = try storage.clear_span(known, recipe, room)
  Keeping { span, just_below: Forecast(known, recipe, recipe.volume, span.low - 0.1) }
}
