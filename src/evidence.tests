import ./model
import ./samples { Luck }

test "each column that has weight is visited once, with the model's weight" {
  seen = samples.garden(each(0..9), each(Luck.all)).seen
  of = each(Trait.all)
  var logs = Map<List<Dose>, F64>(), visits = 0
  seen.each_column(of, (column, log) => {
    logs[copy column.doses[..]] = log
    visits += 1
  })

  weighty = model.tables(seen, of).filter(one => not one.weight.is_zero())
  expect visits == weighty.size
  for one in weighty {
    // The weight is too large for a float, so this goes by its leading bits.
    dropped = max(one.weight.magnitude.bit_length() - 60, 0)
    leading = one.weight.shr(dropped).to_float() else panic("60 bits fit")
    expect (logs[one.doses] - leading.ln() - F64(dropped) * 2.0.ln()).abs() < 1e-10
  }
}

test "the heaviest column has exactly the greatest weight" {
  seen = samples.garden(each(9..18), each(Luck.all)).seen
  of = each(Trait.all)
  (column, _) = seen.heaviest(of)
  expect seen.blooms_alike(column, of) and seen.could_grow_from(column, of)
  expect seen.outcomes(column, of) == model.greatest_weight(model.tables(seen, of)).magnitude
}
