fn number(text: Str) -> F64 { text.to_float() else panic("{text} isn't a number") }

test "an exact share is shown to the nearest tenth, and as 0 only if it can't happen" {
  total = each(18, 100, 144)
  for odds in 0..=1296 {
    shown = share_of(total, Forecast { low: odds, high: odds, outcomes: 1296 })
    share = F64(total * odds) / 1296.0
    expect (shown == "0") == (odds == 0)
    expect (shown == "<0.1") == (0.0 < share < 0.05)
    if share >= 0.05 { expect (number(shown) - share).abs() <= 0.05 + 1e-9 }
  }
}

test "a range is shown from the whole number at or below it to the one at or above it" {
  (total, width) = (each(18, 100, 144), each(1, 500))
  for odds in 0..1296 {
    high = min(odds + width, 1296)
    (from, some(to)) = share_of(total, Forecast { low: odds, high, outcomes: 1296 }).cut('-')
      else panic("it isn't a range")
    expect number(from) == (F64(total * odds) / 1296.0).floor()
    expect number(to) == (F64(total * high) / 1296.0).ceil()
  }
}
