// Puts forecasts into words.
import unicode
import ./constants { Constants }
import ./cures { Cure }
import ./dilutions { Dilution }
import ./forecasts { Contents, Doubt, Forecast }
import ./outlooks { Keeping, Outlook }
import ./recipes { Recipe }
import ./storage { Span }
import ./trials { Trial, Weighing }

const not_covered = "uncertain, since the table doesn't cover all of that"

pub fn recipe_text(known: Constants, recipe: Recipe, outlook: Outlook, details: Bool) -> Text {
  // Every report has the outlook's forecasts and advice, whatever follows them.
  claim result.starts_with(
    "{recipe.name} ({recipe.volume} mL)\n"
      + forecast_text(known, outlook.cooling.night)
      + (if outlook.cooling.on_the_way is some(forecast) {
        forecast_text(known, forecast)
      } else {
        ""
      })
      + (if outlook.cooling.past_doubt is some(forecast) {
        forecast_text(known, forecast)
      } else {
        ""
      })
      + "  Lowest clear storage temperature: {keeping_text(known, outlook.keeping)}\n"
      + "  Dilution for {span_text(outlook.expected)}: {water_text(recipe, outlook.dilution)}\n"
      + (if outlook.cure is some(cure) { swap_text(cure, outlook.expected) } else { "" })
  )

  // Crystals that decide the exit code are always shown.
  claim if outlook.verdict() == :crystals { result.contains(" °C: crystals\n") }

  var text = "{recipe.name} ({recipe.volume} mL)\n" + forecast_text(known, outlook.cooling.night)
  if outlook.cooling.on_the_way is some(forecast) { text += forecast_text(known, forecast) }
  if outlook.cooling.past_doubt is some(forecast) { text += forecast_text(known, forecast) }
  text += "  Lowest clear storage temperature: {keeping_text(known, outlook.keeping)}\n"
  text += "  Dilution for {span_text(outlook.expected)}: {water_text(recipe, outlook.dilution)}\n"
  if outlook.cure is some(cure) { text += swap_text(cure, outlook.expected) }
  contents = outlook.cooling.night.contents else return text
  if not contents.unchecked.is_empty() {
    text += "  Note: the table has no solid that {contents.unchecked.join(" or ")} could form here.\n"
  }

  if details {
    text += details_text(contents, is_estimate: outlook.cooling.night.verdict() == :uncertain)
  }

  text
}

fn span_text(span: Span) -> Text {
  if span.low == span.high { "{span.low} °C" } else { "{span.low} to {span.high} °C" }
}

fn water_text(recipe: Recipe, dilution: Dilution) -> Text {
  claim (result == "none needed") == (dilution is :water(0))
  claim if dilution is :water(water) and water > 0 {
    result == "add {water} mL of water, to make {recipe.volume + water} mL"
  }

  match dilution {
    :water(0) => "none needed"
    :water(water) => "add {water} mL of water, to make {recipe.volume + water} mL"
    :beyond_table => not_covered
    :none_found => "none found, up to {dilutions.max_dilution} times the volume"
  }
}

fn swap_text(cure: Cure, span: Span) -> Text {
  claim if cure is :found(trial) { result.ends_with(trial_text(trial)) }

  "  Swap for {span_text(span)}: " + match cure {
    :none_needed => "none needed\n"
    :beyond_table => "{not_covered}\n"
    :found(trial) => trial_text(trial)
    :no_solubility(name) => "none found, and the table has no solubility for {name}\n"
    :none_found => "none found\n"
  }
}

// The lines after the first have to read back as a recipe.
fn trial_text(trial: Trial) -> Text {
  // Each weight has a line, and the volume follows them.
  claim result.bytes.ends_with(
    trial.weighings.flat_map(each => weighing_text(each).bytes)
      + "    water to make: {trial.volume} mL\n".bytes
  )

  var lines = ""
  for weighing in trial.weighings { lines += weighing_text(weighing) }
  shares = trial.shares.map(share => "{share.percent}% of {share.name}").join(", ")
  "{shares}\n{lines}    water to make: {trial.volume} mL\n"
}

fn weighing_text(weighing: Weighing) -> Text {
  "    {weighing.substance.name}: {weighing.grams.text().without_trailing_zeros()} g\n"
}

fn keeping_text(known: Constants, keeping: Keeping?) -> Text {
  // The range's top is only left out if it's the table's.
  claim if keeping is some(Keeping { span, .. }) {
    result.starts_with("{span.low} °C (")
      and (span.high >= known.warmest() or result.ends_with("keep it at {span.high} °C or below"))
  } else {
    result == "none that the table can vouch for"
  }

  Keeping { span, just_below } = keeping else return "none that the table can vouch for"
  reason = if just_below.verdict() == :crystals and just_below.contents is some(contents) {
    "below that, crystals of {contents.crystals.map(crystal => crystal.name).join(" and ")}"
  } else {
    "the table can't vouch for lower"
  }

  ceiling = if span.high < known.warmest() {
    ", and keep it at {span.high} °C or below"
  } else {
    ""
  }

  "{span.low} °C ({reason}){ceiling}"
}

fn forecast_text(known: Constants, forecast: Forecast) -> Text {
  claim result.starts_with("  At {forecast.temperature} °C: {forecast.verdict().name}\n")
  claim if forecast.verdict() == :crystals { result.contains(" °C: crystals\n") }
  claim if forecast.contents is some(found) {
    result.ends_with(
      contents_text(found, if forecast.verdict() == :uncertain { "      " } else { "    " })
    )
  }

  var text = "  At {forecast.temperature} °C: {forecast.verdict().name}\n"
  prove if forecast.verdict() == :crystals { text.ends_with(" °C: crystals\n") }
  for doubt in forecast.doubts { text += "    {doubt_text(known, doubt)}\n" }
  contents = forecast.contents else return text
  if forecast.doubts.is_empty() { return text + contents_text(contents, "    ") }
  text + "    A rough estimate, at {contents.temperature} °C:\n" + contents_text(contents, "      ")
}

fn doubt_text(known: Constants, doubt: Doubt) -> Text {
  match doubt {
    :too_cold => "The table goes no colder than {known.coldest()} °C."
    :too_warm => "The table goes no warmer than {known.warmest()} °C."
    :too_concentrated(found) => over_limit("concentration", found, known.max_concentration.rounded)
    :too_strong(found) => over_limit("ionic strength", found, known.max_ionic_strength)
    :unsolved => "No consistent mixture was found. Check the table's constants."
  }
}

fn over_limit(quantity: Str, found: F64, limit: F64) -> Text {
  "The {quantity} is {found.to_fixed(2)} mol/L, over the table's limit of {limit}."
}

fn contents_text(contents: Contents, indent: Str) -> Text {
  // Each crystal has a line.
  claim result.bytes.starts_with(
    contents.crystals.flat_map(each => "{indent}{grams_text(each.grams)} of {each.name}\n".bytes)
  )

  var text = ""
  for crystal in contents.crystals {
    text += "{indent}{grams_text(crystal.grams)} of {crystal.name}\n"
  }

  strength = contents.ionic_strength.to_fixed(2)
  text + "{indent}pH {contents.ph.to_fixed(2)}, ionic strength {strength} mol/L\n"
}

fn details_text(contents: Contents, is_estimate: Bool) -> Text {
  at = "at {contents.temperature} °C{if is_estimate { " (a rough estimate)" } else { "" }}"
  var text = "  Dissolved {at}, in mol/L:\n"
    + columns(contents.dissolved.map(level => [level.name, concentration_text(level.value)]))
  if not contents.saturations.is_empty() {
    text += "  Saturation {at}, where 100% makes crystals:\n"
      + columns(contents.saturations.map(level => [level.name, percent_text(level.value)]))
  }

  text
}

fn columns(rows: [List<Text>]) -> Text {
  unicode.format_table(rows, [:left, :right]).lines().map(line => "    {line}\n").join("")
}

fn concentration_text(value: F64) -> Text {
  if value < 1e-6 { "trace" } else { value.to_fixed(6) }
}

fn percent_text(log_ratio: F64) -> Text { "{(100.0 * 10.0.pow(log_ratio)).to_fixed(1)}%" }

fn grams_text(grams: F64) -> Text {
  if grams < 0.01 { "less than 0.01 g" } else { "{grams.to_fixed(2)} g" }
}

test grams_text {
  1e-9    => "less than 0.01 g"
  0.0099  => "less than 0.01 g"
  0.01    => "0.01 g"
  420.812 => "420.81 g"
}
