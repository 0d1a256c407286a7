// Checks the reasons in the rows of random deals, by taking holidays and weekends away and seeing
// whether a date moves. The model only finds spot and picks the rows to try.
import time { Date }
import ./calendar { Calendar, Closure }
import ./comparison { ladder_and_model }
import ./deals { Deal }
import ../ladder { Ladder }
import ./model { model_ready, model_spot }
import ./pair { Pair }
import ./samples { with_only }
import ./settlement { Settlement }
import ./spot
import ./term { Term }

test "the holidays shown for a date and for spot are real, and enough to put it there" {
  deal = deals.draw(each(0..deals.count))
  (built, _) = ladder_and_model(deal) else return
  spot = built.rows.first_where(row => row.term == :spot) else panic("a ladder has spot")
  for row in built.rows {
    bare = with_only(deal.pair, spot.settlement.moved_by + row.settlement.moved_by)
    again = ladder.build(bare, [row.term], deal.now)
    expect again.rows.first_where(each => each.term == row.term)?.settlement.date
      == row.settlement.date
  }
}

fn without_weekends(take pair: Pair) -> Pair {
  pair.base.calendar.weekend = []
  pair.quote.calendar.weekend = []
  for edit other in pair.also_open { other.weekend = [] }
  pair
}

// Runs the test once for each of the ordinary deals, and once for each of the crowded ones.
fn each_spot_deal() -> Deal {
  if each(false, true) { return deals.draw_crowded(each(0..deals.crowded_count)) }
  deals.draw(each(0..deals.count))
}

test "spot is the same with only the holidays that it shows, and weekends only if it shows one" {
  deal = each_spot_deal()
  built = ladder.build(deal.pair, [], deal.now) catch :not_covered(_, _) { return }
  shown = built.rows[0].settlement.moved_by
  var as_shown = with_only(deal.pair, shown)
  if shown.all(closure => closure.holiday is not none) { as_shown = without_weekends(as_shown) }
  expect model_spot(as_shown, built.trade_date) == built.spot_date
}

test "if spot's holidays are enough, a weekend in its delay is that of a currency that's ready last" {
  deal = each_spot_deal()
  built = ladder.build(deal.pair, [], deal.now) catch :not_covered(_, _) { return }
  shown = built.rows[0].settlement.moved_by
  by_holidays = model_spot(without_weekends(with_only(deal.pair, shown)), built.trade_date)
  if by_holidays != built.spot_date { return }

  both = [deal.pair.base, deal.pair.quote]
  ready = max(model_ready(both[0], built.trade_date), model_ready(both[1], built.trade_date))
  last = both.filter(each => model_ready(each, built.trade_date) == ready)
  for closure in shown.filter(each => each.date < ready) {
    expect last.any(each => each.calendar.name == closure.calendar)
  }
}

// Where the term would settle for another pair. Only spot's own row lets spot move.
fn date_for(pair: Pair, term: Term, built: Ladder) -> Date? {
  if term == :spot { return spot.settle(pair, built.trade_date).date }
  same_spot = Settlement { date: built.spot_date, unadjusted: built.spot_date, moved_by: [] }
  term.settle(pair, built.trade_date, same_spot, built.as_of).date catch _ { none }
}

// Either of two holidays may be enough to move a date, so this tries every choice among those
// shown. Rows with too many choices are left to comparison.tests.
test "each holiday shown moves the date, alone or with some of the others" {
  deal = deals.draw(each(0..deals.count))
  built = ladder.build(deal.pair, deal.terms, deal.now) catch :not_covered(_, _) { return }
  for row in built.rows {
    shown = row.settlement.moved_by.filter(closure => closure.holiday is not none)
    if shown.is_empty() or shown.size > 8 { continue }

    // Each bit of a choice says whether one of the holidays is kept.
    choices = List.filled_by(1 << shown.size, choice => choice)
    dates = choices.map(choice => {
      var kept = List<Closure>()
      for bit, holiday in shown {
        if (choice & (1 << bit)) != 0 { kept.push(holiday) }
      }

      date_for(with_only(deal.pair, kept), row.term, built)
    })

    for bit, _ in shown {
      expect choices.any(choice => dates[choice] != dates[choice ^ (1 << bit)])
    }
  }
}

test "if a holiday made spot a month end, a date that end_of_month didn't change keeps its reasons" {
  deal = deals.draw(each(0..deals.count))
  (built, model) = ladder_and_model(deal) else return
  if not model.spot_needed_holiday() { return }

  without = ladder.build(Pair { ..deal.pair, end_of_month: false }, deal.terms, deal.now)
  for row in built.rows.filter(row => model.follows_month_end(row.term)) {
    plain = without.rows.first_where(each => each.term == row.term) else continue
    if plain.settlement.date == row.settlement.date {
      expect row.settlement == Settlement { ..plain.settlement, month_rule: :month_end }
    }
  }
}

fn reopen(edit calendar: Calendar, date: Date) {
  calendar.holidays.edit_value(holidays => { _ = holidays.swap_remove(date) })
}

// Spot is left out, since a holiday that it doesn't show can hold it up just as long as one that it
// does. A row that has the reasons it would without `end_of_month` is tried without that.
test "a term would be different if banks opened on a holiday that it shows" {
  deal = deals.draw(each(0..deals.count))
  (built, model) = ladder_and_model(deal) else return
  for row in built.rows.filter(row => row.term != :spot) {
    is_plain = model.has_plain_reasons(row.term)

    // The first and the last are where a stray holiday would be.
    days = row.settlement.moved_by
      .filter(closure => closure.holiday is not none)
      .map(closure => closure.date)
    for date in days.first_items(1) + days.last_items(1) {
      var opened = copy deal.pair
      if is_plain { opened.end_of_month = false }
      reopen(edit opened.base.calendar, date)
      reopen(edit opened.quote.calendar, date)
      for edit other in opened.also_open { reopen(edit other, date) }

      again =
        ladder.build(opened, [row.term], deal.now).rows.first_where(each => each.term == row.term)
      expect again?.settlement.date != row.settlement.date
        or (not is_plain and again?.settlement.month_rule != row.settlement.month_rule)
    }
  }
}
