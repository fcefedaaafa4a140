// A plain model of the whole command, for the one sugar of `samples.sugar_text`. It's written from
// README.md and NOTES.md, and shares no code with the program. Temperatures are in tenths of a
// degree.

pub data Bottle { pks: [F64; 3], grams: F64, millilitres: Int }

const table_end = 200

fn covered(tenths: Int) -> Int { tenths.clamp(0, table_end) }

pub fn degrees(tenths: Int) -> Text { (F64(tenths) / 10.0).to_fixed(1) }

// `values` are for 0, 10 and 20 °C, and are straight lines in 1/T between those.
fn interpolated(values: [F64; 3], tenths: Int) -> F64 {
  kelvin = 273.15 + F64(covered(tenths)) / 10.0
  (edge, value) = if tenths < 100 { (273.15, values[0]) } else { (293.15, values[2]) }
  share = (1.0 / kelvin - 1.0 / 283.15) / (1.0 / edge - 1.0 / 283.15)
  values[1] + share * (value - values[1])
}

fn Bottle.molarity(self) -> F64 { 10.0 * @grams / F64(@millilitres) }

// The grams that won't dissolve, which are negative if more would.
fn Bottle.excess(self, tenths: Int) -> F64 {
  @grams - F64(@millilitres) / 10.0 * 10.0.pow(-interpolated(@pks, tenths))
}

fn Bottle.verdict(self, tenths: Int) -> Str {
  if tenths != covered(tenths) or @molarity() > 10.0 { return "uncertain" }
  if @excess(tenths) > 0.0 { "crystals" } else { "clear" }
}

fn Bottle.is_clear(self, tenths: Int) -> Bool { @verdict(tenths) == "clear" }

fn Bottle.first_cloudy(self, cold: Int, room: Int) -> Int? {
  for tenths in cold..=room {
    if not @is_clear(tenths) { return tenths }
  }

  none
}

fn Bottle.first_crystals(self, cold: Int, room: Int) -> Int? {
  for tenths in cold..=room {
    if @verdict(tenths) == "crystals" { return tenths }
  }

  none
}

fn Bottle.forecast(self, tenths: Int) -> Text {
  var text = "  At {degrees(tenths)} °C: {@verdict(tenths)}\n", indent = "    "
  if tenths < 0 { text += "    The table goes no colder than 0.0 °C.\n" }
  if tenths > table_end { text += "    The table goes no warmer than 20.0 °C.\n" }
  if @molarity() > 10.0 {
    text += "    The concentration is {@molarity().to_fixed(2)} mol/L, over the table's limit of 10.\n"
  }

  if @verdict(tenths) == "uncertain" {
    text += "    A rough estimate, at {degrees(covered(tenths))} °C:\n"
    indent += "  "
  }

  excess = @excess(tenths)
  if excess > 0.0 {
    text += "{indent}{if excess < 0.01 { "less than 0.01" } else { excess.to_fixed(2) }} g of sugar\n"
  }

  text
    + "{indent}pH {interpolated([7.5, 7.25, 7.0], tenths).to_fixed(2)}, ionic strength 0.00 mol/L\n"
}

// Lists every clear range, and takes the first that reaches up to the room, or else the last.
fn Bottle.keeping(self, room: Int) -> Text {
  all = List.filled_by(table_end + 1, tenths => tenths)
  lows = all.filter(tenths => @is_clear(tenths) and not @is_clear(tenths - 1))
  highs = all.filter(tenths => @is_clear(tenths) and not @is_clear(tenths + 1))
  if lows.is_empty() { return "none that the table can vouch for" }
  at = highs.find_where(high => high >= covered(room)) else (highs.size - 1)
  reason = if lows[at] == 0 {
    "the table can't vouch for lower"
  } else {
    "below that, crystals of sugar"
  }

  top = if highs[at] == table_end {
    ""
  } else {
    ", and keep it at {degrees(highs[at])} °C or below"
  }

  "{degrees(lows[at])} °C ({reason}){top}"
}

// Water never brings this sugar out, so the next mark up is always clear.
fn Bottle.dilution(self, cold: Int, room: Int, marks: Int) -> Text {
  if cold < 0 or room > table_end {
    return "uncertain, since the table doesn't cover all of that"
  }

  if @first_cloudy(cold, room) is none { return "none needed" }
  var millilitres = @millilitres
  loop {
    if Bottle { ..self, millilitres }.first_cloudy(cold, room) is none {
      var water = 0
      while @millilitres + water < millilitres { water += marks }
      if @millilitres + water > 1000 * @millilitres { break }
      return "add {water} mL of water, to make {@millilitres + water} mL"
    }

    if millilitres == 1000 * @millilitres { break }
    millilitres = min(millilitres + max(millilitres / 100, 1), 1000 * @millilitres)
  }

  "none found, up to 1000 times the volume"
}

pub fn Bottle.report(self, cold: Int, room: Int, marks: Int) -> Text {
  var shown: List<Int> = [cold]
  if @first_cloudy(cold, room) is some(tenths) { shown.push_unique(tenths) }
  if @first_crystals(cold, room) is some(tenths) { shown.push_unique(tenths) }
  text = "Syrup ({@millilitres} mL)\n" + shown.map(tenths => @forecast(tenths)).join("")
  span = if cold == room { degrees(cold) } else { "{degrees(cold)} to {degrees(room)}" }
  text
    + "  Lowest clear storage temperature: {@keeping(room)}\n"
    + "  Dilution for {span} °C: {@dilution(cold, room, marks)}\n"
}

pub fn Bottle.exit_code(self, cold: Int, room: Int) -> u8 {
  if @first_crystals(cold, room) is not none { return 1 }
  if @first_cloudy(cold, room) is none { 0 } else { 3 }
}
