// The forecasts that show what happens to a bottle between the room and the coldest night.
import ./constants { Constants }
import ./forecasts { Forecast, Verdict }
import ./recipes { Recipe }
import ./storage { Span }

pub data Cooling {
  night: Forecast,
  on_the_way: Forecast?,  // Where a bottle that's clear at night isn't, between there and the room.
  past_doubt: Forecast?,  // Where it has crystals, if it's uncertain before it gets there.
}

pub fn Cooling.new(known: Constants, recipe: Recipe, expected: Span) -> Cooling {
  require expected.low <= expected.high

  claim (result.verdict() == :clear) == storage.stays_clear(known, recipe, recipe.volume, expected)

  // No doubt about one temperature hides the crystals at another.
  claim every tenths in expected.low.units..expected.high.units + 1 {
    if storage.has_crystals(known, recipe, tenths) returns is_found {
      not is_found or result.verdict() == :crystals
    }
  }

  // Nor is a rough estimate taken for them.
  claim if result.verdict() == :crystals {
    any tenths in expected.low.units..expected.high.units + 1 {
      storage.has_crystals(known, recipe, tenths)
    }
  }

  // The night's forecast is for the recipe as it's mixed, at the coldest temperature.
  claim identical(result.night, Forecast(known, recipe, recipe.volume, expected.low))

  // If that's clear and a warmer one isn't, the coldest of those is given too.
  claim (result.on_the_way is none)
    == (result.night.verdict() != :clear or result.verdict() == :clear)
  claim if result.on_the_way is some(forecast) {
    expected.low < forecast.temperature <= expected.high
      and identical(forecast, Forecast(known, recipe, recipe.volume, forecast.temperature))
      and every tenths in expected.low.units..forecast.temperature.units {
        storage.is_clear(known, recipe, recipe.volume, tenths)
      }
  }

  // If neither of those has crystals and a warmer one does, the coldest that does is given too.
  claim (result.past_doubt is none)
    == (result.verdict() != :crystals
      or result.night.verdict() == :crystals
      or result.on_the_way?.verdict() == :crystals)
  claim if result.past_doubt is some(forecast) {
    expected.low < forecast.temperature <= expected.high
      and identical(forecast, Forecast(known, recipe, recipe.volume, forecast.temperature))
      and every tenths in expected.low.units..forecast.temperature.units {
        if storage.has_crystals(known, recipe, tenths) returns is_found { not is_found }
      }
  }

  trouble = storage.first_trouble(known, recipe, recipe.volume, expected)
  night = Forecast(known, recipe, recipe.volume, expected.low)
  prove (night.verdict() == :clear)
    == storage.is_clear(known, recipe, recipe.volume, expected.low.units)
  on_the_way: Forecast? = if night.verdict() == :clear and trouble is some(temperature) {
    Forecast(known, recipe, recipe.volume, temperature)
  } else {
    none
  }

  is_in_doubt = (on_the_way?.verdict() else night.verdict()) == :uncertain
  past_doubt: Forecast? = if is_in_doubt
      and storage.first_crystals(known, recipe, expected) is some(temperature) {
    Forecast(known, recipe, recipe.volume, temperature)
  } else {
    none
  }

  Cooling { night, on_the_way, past_doubt }
}

pub fn Cooling.verdict(self) -> Verdict {
  @past_doubt?.verdict() else @on_the_way?.verdict() else @night.verdict()
}
