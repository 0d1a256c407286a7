// Compares the ladders of random deals with what the model gives.
import ./deals { Deal }
import ../ladder { Ladder }
import ./model {
  Model, is_covered, last_in_month, model_cutoffs, model_of, model_place, model_rollover, required,
}
import ./samples

// A deal's ladder and its model. Either both exist, or neither does.
pub fn ladder_and_model(deal: Deal) -> (Ladder, Model)? {
  model = model_of(deal) else {
    expect ladder.build(deal.pair, deal.terms, deal.now) fails :not_covered(_, _)
    return none
  }

  built = ladder.build(deal.pair, deal.terms, deal.now) catch reason { panic("refused: {reason}") }
  (built, model)
}

test "the trade date and its end are the model's" {
  deal = deals.draw(each(0..deals.count))
  (built, model) = ladder_and_model(deal) else return
  expect built.as_of == deal.now
  expect built.trade_date == model.trade_date
  expect built.rolls_at == model_rollover(deal.pair, model.trade_date)
}

test "every term has the model's date, or is listed as having none" {
  deal = deals.draw(each(0..deals.count))
  (built, model) = ladder_and_model(deal) else return
  wanted = Set.of(deal.terms + [:spot])
  expect built.spot_date == model.spot
  expect built.rows.size + built.omitted.size == wanted.size
  for term in wanted {
    expected = model.date(term)
    expect built.rows.first_where(row => row.term == term)?.settlement.date == expected
    expect built.omitted.any(omission => omission.term == term) == (expected is none)
  }

  for row in built.rows {
    expect row.settlement.unadjusted == model.plain_end(row.term)
  }
}

test "a row shows the holidays on the days that it was moved past, once each, and no others" {
  (built, model) = ladder_and_model(deals.draw(each(0..deals.count))) else return
  for row in built.rows {
    expect samples.holidays_in(row.settlement.moved_by)
      == model.holidays(row.term, row.settlement.date)
  }
}

test "each cutoff's currency, time and warning are the model's" {
  deal = deals.draw(each(0..deals.count))
  (built, model) = ladder_and_model(deal) else return
  for row in built.rows {
    [earlier, later] = model_cutoffs(deal, row.settlement.date) else panic("there are two")
    shows_both = earlier.left is not :approaching(_) | :missed and later.left is :approaching(_)
    expect row.cutoff == earlier
    expect row.later_warning == if shows_both { some(later) } else { none }
  }

  expect (built.same_day is not none) == model.good.has(model.trade_date)
  if built.same_day is some(both) { expect both[..] == model_cutoffs(deal, model.trade_date) }
}

test "the reason that a term has no date is true, and is the first that applies" {
  deal = deals.draw(each(0..deals.count))
  (built, model) = ladder_and_model(deal) else return
  for omission in built.omitted {
    end = model.plain_end(omission.term)
    expect (omission.reason == :before_trade_date) == model.is_past(omission.term)
    expect match omission.reason {
      :before_trade_date => true
      :closed(closed) => omission.term is :today | :value_date(_)
        and closed.date == end
        and is_covered(model.pair, end)
        and not model.good.has(end)
        and "{omission.reason}" == model.closed_reason(deal, end)
      :month_closed(month) => month == end.year_month()
        and is_covered(model.pair, month.last_day())
        and last_in_month(model.good, end) is none
      :not_covered(name, date) => date >= model.trade_date
        and required(model.pair).any(each => each.name == name and date > each.covers.last)
      :out_of_range => false
    }
  }
}

test "each broken date has the model's place, and no other row has one" {
  (built, model) = ladder_and_model(deals.draw(each(0..deals.count))) else return
  names = model.standard_dates()
  for row in built.rows {
    is_placed = row.term is :value_date(_) | :month_end(_) | :imm(_)
    expect row.placement.map(place => "{place}")
      == if is_placed { some(model_place(row.settlement.date, names)) } else { none }
  }
}
