// All that's reported about one recipe.
import ./constants { Celsius, Constants }
import ./cures { Cure }
import ./dilutions { Dilution, Marks }
import ./forecasts { Forecast, Verdict }
import ./recipes { Recipe }
import ./storage { Span }

// The temperatures that a bottle will see: from the coldest night up to room temperature. If the
// room's isn't given, it's 20 °C, or the night's if that's warmer.
pub fn expected_span(cold: Celsius, room: Celsius?) -> Span {
  claim result.low == cold
  claim if room is some(given) { result.high == given } else { result.high >= cold }

  Span { low: cold, high: room else max(20, cold) }
}

pub data Outlook {
  expected: Span,
  night: Forecast,
  on_the_way: Forecast?,  // Where a bottle that's clear at night isn't, between there and the room.
  past_doubt: Forecast?,  // Where it has crystals, if it's uncertain before it gets there.
  keeping: Keeping?,      // None if it isn't clear at any of the table's temperatures.
  dilution: Dilution,
  cure: Cure?,  // None if the recipe has no swap.
}

pub data Keeping {
  span: Span,
  just_below: Forecast,  // Shows why the span goes no lower.
}

pub fn Outlook.new(known: Constants, recipe: Recipe, expected: Span, marks: Marks) -> Outlook {
  require expected.low <= expected.high

  claim (result.verdict() == :clear) == storage.stays_clear(known, recipe, recipe.volume, expected)

  // No doubt about one temperature hides the crystals at another.
  claim every tenths in expected.low.units..expected.high.units + 1 {
    if storage.has_crystals(known, recipe, tenths) returns is_found {
      not is_found or result.verdict() == :crystals
    }
  }

  // Nor is a rough estimate taken for them.
  claim if result.verdict() == :crystals {
    any tenths in expected.low.units..expected.high.units + 1 {
      storage.has_crystals(known, recipe, tenths)
    }
  }

  // The night's forecast is for the recipe as it's mixed, at the coldest temperature.
  claim result.expected == expected
  claim identical(result.night, Forecast(known, recipe, recipe.volume, expected.low))

  // If that's clear and a warmer one isn't, the coldest of those is given too.
  claim (result.on_the_way is none)
    == (result.night.verdict() != :clear or result.verdict() == :clear)
  claim if result.on_the_way is some(forecast) {
    expected.low < forecast.temperature <= expected.high
      and identical(forecast, Forecast(known, recipe, recipe.volume, forecast.temperature))
      and every tenths in expected.low.units..forecast.temperature.units {
        storage.is_clear(known, recipe, recipe.volume, tenths)
      }
  }

  // If neither of those has crystals and a warmer one does, the coldest that does is given too.
  claim (result.past_doubt is none)
    == (result.verdict() != :crystals
      or result.night.verdict() == :crystals
      or result.on_the_way?.verdict() == :crystals)
  claim if result.past_doubt is some(forecast) {
    expected.low < forecast.temperature <= expected.high
      and identical(forecast, Forecast(known, recipe, recipe.volume, forecast.temperature))
      and every tenths in expected.low.units..forecast.temperature.units {
        if storage.has_crystals(known, recipe, tenths) returns is_found { not is_found }
      }
  }

  // The bottle stays clear in the storage range, which goes as far as it can each way.
  claim if result.keeping is some(Keeping { span, just_below }) {
    known.coldest() <= span.low <= span.high <= known.warmest()
      and storage.stays_clear(known, recipe, recipe.volume, span)
      and identical(just_below, Forecast(known, recipe, recipe.volume, span.low - 0.1))
      and just_below.verdict() != :clear
      and (span.high == known.warmest()
        or not storage.is_clear(known, recipe, recipe.volume, span.high.units + 1))
  }

  // It's the range around the room's temperature, or else the next above, or else the next below.
  spec room = known.nearest_covered(expected.high)
  claim if storage.is_clear(known, recipe, recipe.volume, room.units) {
    result.keeping is some(keeping) and keeping.span.low <= room <= keeping.span.high
  }

  claim if result.keeping is some(keeping) {
    storage.is_first_choice(known, recipe, keeping.span, room)
  }

  claim if result.keeping is none {
    every tenths in known.coldest().units..known.warmest().units + 1 {
      not storage.is_clear(known, recipe, recipe.volume, tenths)
    }
  }

  // A bottle that's clear on the shelf never turns cloudy as it cools to the lowest that's advised.
  claim if storage.is_clear(known, recipe, recipe.volume, room.units) {
    result.keeping is some(keeping) and every tenths in keeping.span.low.units..room.units {
      storage.is_clear(known, recipe, recipe.volume, tenths)
    }
  }

  claim result.dilution == dilutions.find(known, recipe, expected, marks)
  claim (result.dilution is :water(0)) == (result.verdict() == :clear)

  // Just the recipes with a swap are searched, and over the same temperatures.
  claim (result.cure is none) == recipe.swaps.is_empty()
  claim if result.cure is some(cure) { identical(cure, cures.find(known, recipe, expected)) }

  trouble = storage.first_trouble(known, recipe, recipe.volume, expected)
  night = Forecast(known, recipe, recipe.volume, expected.low)
  prove (night.verdict() == :clear)
    == storage.is_clear(known, recipe, recipe.volume, expected.low.units)
  prove if trouble is none { night.verdict() == :clear }
  on_the_way: Forecast? = if night.verdict() == :clear and trouble is some(temperature) {
    Forecast(known, recipe, recipe.volume, temperature)
  } else {
    none
  }

  prove if on_the_way is some(forecast) { forecast.verdict() != :clear }
  is_in_doubt = (on_the_way?.verdict() else night.verdict()) == :uncertain
  past_doubt: Forecast? = if is_in_doubt
      and storage.first_crystals(known, recipe, expected) is some(temperature) {
    Forecast(known, recipe, recipe.volume, temperature)
  } else {
    none
  }

  clear = storage.clear_span(known, recipe, known.nearest_covered(expected.high))
  Outlook {
    expected,
    night,
    on_the_way,
    past_doubt,
    dilution: dilutions.find(known, recipe, expected, marks),
    cure: if recipe.swaps.is_empty() { none } else { cures.find(known, recipe, expected) },
    keeping: clear.map(span => Keeping {
      span,
      just_below: Forecast(known, recipe, recipe.volume, span.low - 0.1),
    }),
  }
}

pub fn Outlook.verdict(self) -> Verdict {
  @past_doubt?.verdict() else @on_the_way?.verdict() else @night.verdict()
}
