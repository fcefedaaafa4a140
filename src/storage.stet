// Searches for the temperatures at which a bottle stays clear.
//
// Some salts are less soluble in the warm, and the pH shifts with temperature, so a bottle can be
// clear on both sides of a cloudy stretch. The searches try every tenth of a degree for that
// reason, and don't bisect.
import ./constants { Celsius, Constants }
import ./forecasts { Forecast }
import ./recipes { Recipe }

// Both ends are included.
pub data Span { low: Celsius, high: Celsius }

pub fn Span.is_beyond_table(self, known: Constants) -> Bool {
  @low < known.coldest() or @high > known.warmest()
}

pub fn is_clear(known: Constants, recipe: Recipe, millilitres: Int, tenths: Int) -> Bool {
  require millilitres > 0

  // Every claim on a range or a dilution is in these terms, so this pins what they mean.
  claim result == (Forecast(known, recipe, millilitres, Celsius.units(tenths)).verdict() == :clear)
  claim if result { known.coldest().units <= tenths <= known.warmest().units }

  Forecast(known, recipe, millilitres, Celsius.units(tenths)).verdict() == :clear
}

// A rough estimate that lists crystals doesn't count.
pub fn has_crystals(known: Constants, recipe: Recipe, tenths: Int) -> Bool {
  claim result
    == (Forecast(known, recipe, recipe.volume, Celsius.units(tenths)).verdict() == :crystals)
  claim if result { known.coldest().units <= tenths <= known.warmest().units }

  Forecast(known, recipe, recipe.volume, Celsius.units(tenths)).verdict() == :crystals
}

// The unbroken range of clear temperatures around `room`. If the bottle isn't clear there, it's the
// next such range above, or failing that, the next below.
pub fn clear_span(known: Constants, recipe: Recipe, room: Celsius) -> Span? {
  require known.coldest() <= room <= known.warmest()

  claim if result is some(span) {
    known.coldest() <= span.low <= span.high <= known.warmest()
      and stays_clear(known, recipe, recipe.volume, span)
  }

  // It goes as far as it can.
  claim if result is some(span) {
    (span.low == known.coldest() or not is_clear(known, recipe, recipe.volume, span.low.units - 1))
      and (span.high == known.warmest()
        or not is_clear(known, recipe, recipe.volume, span.high.units + 1))
  }

  claim if is_clear(known, recipe, recipe.volume, room.units) {
    result is some(span) and span.low <= room <= span.high
  }

  // Otherwise it's the next range above, and only one below if there's none above.
  claim if result is some(span) { is_first_choice(known, recipe, span, room) }

  claim if result is none {
    every tenths in known.coldest().units..known.warmest().units + 1 {
      not is_clear(known, recipe, recipe.volume, tenths)
    }
  }

  start = try clear_near(known, recipe, room)
  var low = start, high = start
  while low > known.coldest().units and is_clear(known, recipe, recipe.volume, low - 1) { low -= 1 }
  while high < known.warmest().units and is_clear(known, recipe, recipe.volume, high + 1) {
    high += 1
  }

  Span { low: Celsius.units(low), high: Celsius.units(high) }
}

// Whether no other clear temperature would be chosen before this span's, starting from the room's.
pub spec fn is_first_choice(known: Constants, recipe: Recipe, span: Span, room: Celsius) -> Bool {
  (every tenths in room.units..span.low.units {
    not is_clear(known, recipe, recipe.volume, tenths)
  })
    and (room <= span.high or every tenths in span.high.units + 1..known.warmest().units + 1 {
      not is_clear(known, recipe, recipe.volume, tenths)
    })
}

fn clear_near(known: Constants, recipe: Recipe, room: Celsius) -> Int? {
  for tenths in room.units..known.warmest().units + 1 {
    if is_clear(known, recipe, recipe.volume, tenths) { return tenths }
  }

  for tenths in reverse known.coldest().units..room.units {
    if is_clear(known, recipe, recipe.volume, tenths) { return tenths }
  }

  none
}

pub spec fn stays_clear(known: Constants, recipe: Recipe, millilitres: Int, span: Span) -> Bool {
  require millilitres > 0

  every tenths in span.low.units..span.high.units + 1 {
    is_clear(known, recipe, millilitres, tenths)
  }
}

pub proof fn never_clear_beyond_table(
  known: Constants,
  recipe: Recipe,
  millilitres: Int,
  span: Span,
) {
  require millilitres > 0 and span.low <= span.high and span.is_beyond_table(known)

  claim not stays_clear(known, recipe, millilitres, span)

  if stays_clear(known, recipe, millilitres, span) {
    prove is_clear(known, recipe, millilitres, span.low.units)
    prove is_clear(known, recipe, millilitres, span.high.units)
  }
}

// The coldest temperature in the span at which the bottle has crystals or is uncertain.
pub fn first_trouble(known: Constants, recipe: Recipe, millilitres: Int, span: Span) -> Celsius? {
  require millilitres > 0

  claim (result is none) == stays_clear(known, recipe, millilitres, span)
  claim if result is some(trouble) {
    span.low <= trouble <= span.high and not is_clear(known, recipe, millilitres, trouble.units)
  }

  claim if result is some(trouble) {
    every tenths in span.low.units..trouble.units { is_clear(known, recipe, millilitres, tenths) }
  }

  for tenths in span.low.units..=span.high.units {
    if not is_clear(known, recipe, millilitres, tenths) { return Celsius.units(tenths) }
  }

  none
}

// A temperature in the span at which the bottle isn't clear. The one that spoiled a bottle usually
// spoils the next in a search, so that's tried first. Those below it were clear, so they're tried
// last.
pub fn trouble_from(
  known: Constants,
  recipe: Recipe,
  millilitres: Int,
  span: Span,
  suspect: Celsius,
) -> Celsius? {
  require millilitres > 0 and span.low <= suspect <= span.high

  claim (result is none) == stays_clear(known, recipe, millilitres, span)
  claim if result is some(trouble) { span.low <= trouble <= span.high }

  first_trouble(known, recipe, millilitres, Span { ..span, low: suspect })
    else first_trouble(known, recipe, millilitres, Span { ..span, high: suspect })
}

// The coldest temperature in the span at which the bottle surely has crystals.
pub fn first_crystals(known: Constants, recipe: Recipe, span: Span) -> Celsius? {
  claim if result is some(found) {
    span.low <= found <= span.high and has_crystals(known, recipe, found.units)
  }

  claim every tenths in span.low.units..(result?.units else (span.high.units + 1)) {
    if has_crystals(known, recipe, tenths) returns is_found { not is_found }
  }

  // Nothing is sure beyond the table, and the span can go any distance past it.
  for tenths in max(span.low, known.coldest()).units..=min(span.high, known.warmest()).units {
    if has_crystals(known, recipe, tenths) { return Celsius.units(tenths) }
  }

  none
}
