// Odds and expected counts, rounded for the screen. Only what can't happen is shown as 0.
import ./guesses { Forecast }

// A number that's above zero, after it has been rounded to this many tenths.
fn above_zero(count: Int) -> Text {
  if count == 0 { "<0.1" } else { "{count / 10}.{count % 10}" }
}

// A quotient to the nearest tenth. It's only "0" if it's exactly zero, which means "can't happen".
pub fn tenths(numerator: Int, denominator: Int) -> Text {
  if numerator == 0 {
    "0"
  } else {
    above_zero((20 * numerator + denominator) / (2 * denominator))
  }
}

expect [tenths(0, 1296), tenths(18, 1296), tenths(2, 3), tenths(36, 2)]
  == ["0", "<0.1", "0.7", "18.0"]

// A quotient rounded down to a whole number, or to a tenth if it would otherwise pass for zero.
fn rounded_down(numerator: Int, denominator: Int) -> Text {
  if 0 < numerator < denominator { return above_zero(10 * numerator / denominator) }
  "{numerator / denominator}"
}

// How many of `total` a forecast expects. A range is rounded outward, so that it hides nothing.
pub fn share_of(total: Int, forecast: Forecast) -> Text {
  (low, high) = (forecast.low * total, forecast.high * total)
  if forecast.is_exact() { return tenths(low, forecast.outcomes) }
  "{rounded_down(low, forecast.outcomes)}-{high.ceil_div(forecast.outcomes)}"
}

expect share_of(18, Forecast { low: 540, high: 540, outcomes: 1296 }) == "7.5"
expect share_of(18, Forecast { low: 36, high: 540, outcomes: 1296 }) == "0.5-8"
expect share_of(18, Forecast { low: 6, high: 36, outcomes: 1296 }) == "<0.1-1"
