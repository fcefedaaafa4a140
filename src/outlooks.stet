// All that's reported about one recipe.
import ./constants { Celsius, Constants }
import ./forecasts { Forecast, Verdict }
import ./recipes { Recipe }
import ./storage { Span }

// The temperatures that a bottle will see: from the coldest night up to room temperature. If the
// room's isn't given, it's 20 °C, or as near to that as the table and the night allow.
pub fn expected_span(known: Constants, cold: Celsius, room: Celsius?) -> Span {
  Span { low: cold, high: room else max(known.nearest_covered(20), cold) }
}

pub data Outlook {
  expected: Span,
  night: Forecast,
  on_the_way: Forecast?,  // Where a bottle that's clear at night isn't, between there and the room.
  keeping: Keeping?,      // None if it isn't clear at any of the table's temperatures.
  water: Int?,            // The mL to add.
}

pub data Keeping {
  span: Span,
  just_below: Forecast,  // Shows why the span goes no lower.
}

pub fn Outlook.new(known: Constants, recipe: Recipe, expected: Span) -> Outlook {
  require expected.low <= expected.high

  claim (result.verdict() == :clear) == storage.stays_clear(known, recipe, recipe.volume, expected)

  trouble = storage.first_trouble(known, recipe, recipe.volume, expected)
  night = Forecast(known, recipe, recipe.volume, expected.low)
  on_the_way: Forecast? = if night.verdict() == :clear and trouble is some(temperature) {
    Forecast(known, recipe, recipe.volume, temperature)
  } else {
    none
  }

  clear = storage.clear_span(known, recipe, known.nearest_covered(expected.high))
  Outlook {
    expected,
    night,
    on_the_way,
    water: storage.water_needed(known, recipe, expected),
    keeping: clear.map(span => Keeping {
      span,
      just_below: Forecast(known, recipe, recipe.volume, span.low - 0.1),
    }),
  }
}

pub fn Outlook.verdict(self) -> Verdict { @on_the_way?.verdict() else @night.verdict() }
