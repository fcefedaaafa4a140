import ./constants_file
import ./samples

// Half a mole of this sugar is cloudy from 3.0 to 16.9 °C, and clear on both sides of that.
fn cloudy_between(low: Celsius, high: Celsius) -> Outlook {
  known = constants_file.parse(samples.sugar_text("0 1 0"))
  Outlook(known, samples.recipe(known, "sugar: 50 g"), Span { low, high }, 1)
}

test "the storage range is the one around the room, even if the night is in another" {
  outlook = cloudy_between(1, 20)
  expect outlook.cooling.night.verdict() == :clear and outlook.verdict() == :crystals
  expect outlook.cooling.on_the_way?.temperature == 3
  expect outlook.keeping?.span == Span { low: 17, high: 20 }
  expect outlook.keeping?.just_below.temperature == 16.9
}

test "a room that's cloudy, or beyond the table, gets the next range, and above if it can" {
  expect cloudy_between(1, 2.9).keeping?.span == Span { low: 0, high: 2.9 }
  expect cloudy_between(1, each(3, 16.9, 25)).keeping?.span == Span { low: 17, high: 20 }
  expect cloudy_between(-9, -5).keeping?.span == Span { low: 0, high: 2.9 }
}

test "crystals are found however far the night and the room are beyond the table" {
  far: Celsius = 100_000_000_000_000
  expect cloudy_between(-far, far).cooling.past_doubt?.temperature == 3
  expect cloudy_between(-far, 2.9).verdict() == :uncertain
  expect cloudy_between(17, far).verdict() == :uncertain
}

// A litre holds 10 g at 10 °C.
test "the water is for the worst temperature between the night and the room" {
  expect cloudy_between(1, 20).dilution is :water(water) and 4000 <= water <= 4050
  expect cloudy_between(0, 2.9).dilution == :water(0)
  expect cloudy_between(17, 20).dilution == :water(0)
}

fn room_for(cold: Celsius) -> Celsius { expected_span(cold, none).high }

test room_for {
  5  => 20
  15 => 20
  20 => 20
  25 => 25
}
