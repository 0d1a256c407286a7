// Asks for two related ladders of each random deal, and checks that they agree. These tests don't
// use the model, so they can catch a mistake that it shares.
import ./deals { after }
import ../ladder
import ./pair { Pair }
import ./term { Term }

test "a day that's offered can be asked for and got, and none on its side is nearer" {
  deal = deals.draw(each(0..deals.count))
  built = ladder.build(deal.pair, deal.terms, deal.now) catch :not_covered(_, _) { return }
  for omission in built.omitted {
    :closed(closed) = omission.reason else continue
    first = closed.previous else after(built.trade_date, -5)
    last = closed.next else after(deal.pair.base.calendar.covers.last, 5)
    asked: List<Term> = first.through(last).map(day => :value_date(day))
    got = ladder.build(deal.pair, asked, deal.now).rows.filter(row => row.term != :spot)
    expect got.map(row => row.settlement.date)
      == [closed.previous, closed.next].filter_map(it => it)
  }
}

test "requiring a calendar that's required already changes nothing" {
  deal = deals.draw(each(0..deals.count))
  built = ladder.build(deal.pair, deal.terms, deal.now) catch :not_covered(_, _) { return }
  for again in [deal.pair.base.calendar, deal.pair.quote.calendar] + deal.pair.also_open {
    pair = Pair { ..deal.pair, also_open: deal.pair.also_open + [again] }
    expect ladder.build(pair, deal.terms, deal.now) == built
  }
}

test "day_roll changes only terms in days and weeks that would have left their month" {
  deal = deals.draw(each(0..deals.count))
  plain = ladder.build(
    Pair { ..deal.pair, day_roll: :following },
    deal.terms,
    deal.now,
  ) catch :not_covered(_, _) {
    return
  }

  modified = ladder.build(Pair { ..deal.pair, day_roll: :modified_following }, deal.terms, deal.now)
  for row in plain.rows {
    has_left = row.settlement.date.year_month() != row.settlement.unadjusted.year_month()
    if row.term is :days(_) | :weeks(_) and has_left { continue }
    expect modified.rows.first_where(each => each.term == row.term)?.settlement == row.settlement
  }

  expect modified.omitted.filter(each => each.term is not :days(_) | :weeks(_))
    == plain.omitted.filter(each => each.term is not :days(_) | :weeks(_))
}
