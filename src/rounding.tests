fn number(text: Str) -> F64 { text.to_float() else panic("{text} isn't a number") }

test "an exact share is shown to the nearest tenth, and as 0 only if it can't happen" {
  total = each(18, 100, 144)
  for odds in 0..=1296 {
    shown = share_of(total, Forecast { low: odds, high: odds, outcomes: 1296 })
    share = F64(total * odds) / 1296.0
    expect (shown == "0") == (odds == 0)
    expect (shown == "<0.1") == (0.0 < share < 0.05)
    if share >= 0.05 { expect (number(shown) - share).abs() <= 0.05 + 1e-9 }
  }
}

test "a range is rounded outward to whole numbers, or to a tenth if it starts below 1" {
  (total, width) = (each(18, 100, 144), each(1, 500))
  for odds in 0..1296 {
    high = min(odds + width, 1296)
    (from, some(to)) = share_of(total, Forecast { low: odds, high, outcomes: 1296 }).cut('-')
      else panic("it isn't a range")
    low = F64(total * odds) / 1296.0
    if 0.0 < low < 0.1 {
      expect from == "<0.1"
    } else {
      expect number(from) == if low < 1.0 { (10.0 * low).floor() / 10.0 } else { low.floor() }
    }

    expect number(to) == (F64(total * high) / 1296.0).ceil()
  }
}

// Counts are shown out of a trait's outcomes, and percentages out of a whole flower's.
test "whether it's exact or a range's end, a number is 0 just if its odds are" {
  (total, outcomes) = each((18, 1296), (144, 1296), (100, 1296 * 1296))
  for low in 0..=1296 {
    for high in [low, min(low + 1, outcomes), outcomes] {
      ends = share_of(total, Forecast { low, high, outcomes }).split('-').list()
      expect (ends[0].to_float() == 0.0) == (low == 0)
      expect (ends[ends.size - 1].to_float() == 0.0) == (high == 0)
    }
  }
}
