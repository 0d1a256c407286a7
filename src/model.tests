// Compares the ladders of random deals with a plain model, which shares no rule with the library.
import time { Date }
import ./calendar { Calendar, Closure, Weekday }
import ./cutoff { Cutoff, TimeLeft }
import ./daily_time { DailyTime }
import ./deals { Deal, after }
import ../ladder { Ladder }
import ./pair { Currency, Pair }
import ./samples
import ./settlement { Settlement }
import ./term { Term }
import ./spot

fn required(pair: Pair) -> List<Calendar> {
  [pair.base.calendar, pair.quote.calendar] + pair.also_open
}

fn rests(calendar: Calendar, date: Date) -> Bool {
  calendar.weekend.has(Weekday.all[date.weekday() - 1])
}

fn works(calendar: Calendar, date: Date) -> Bool {
  not calendar.holidays.has(date) and not rests(calendar, date)
}

fn is_covered(pair: Pair, date: Date) -> Bool {
  required(pair).all(each => each.covers.first <= date <= each.covers.last)
}

// Reads the time by the zone's offsets of two days before and after, and takes the earliest reading
// that the clocks really show. If they skip it, that's the earlier of the two.
fn model_moment(daily: DailyTime, date: Date) -> Moment {
  wall = date.at(daily.time)
  readings = [-48h, 48h].map(away => wall - 1s * daily.zone.offset_at(wall + away).seconds)
  shown = readings.filter(reading => reading + 1s * daily.zone.offset_at(reading).seconds == wall)
  shown.min() else min(readings[0], readings[1])
}

fn model_rollover(pair: Pair, date: Date) -> Moment {
  model_moment(pair.rollover.at, after(date, if pair.rollover.next_day { 1 } else { 0 }))
}

// The trade date follows the latest day that has rolled over, skipping a weekend that both share.
fn model_trade_date(pair: Pair, now: Moment) -> Date {
  var date = after(time.date(now), 5)
  while model_rollover(pair, after(date, -1)) > now { date = after(date, -1) }
  while rests(pair.base.calendar, date) and rests(pair.quote.calendar, date) {
    date = after(date, 1)
  }

  date
}

fn model_ready(currency: Currency, trade_date: Date) -> Date {
  working = after(trade_date, 1)
    .through(after(trade_date, 200))
    .filter(date => works(currency.calendar, date))
  ([trade_date] + working)[currency.delay]
}

fn model_spot(pair: Pair, trade_date: Date) -> Date {
  var date = max(model_ready(pair.base, trade_date), model_ready(pair.quote, trade_date))
  while not required(pair).all(each => works(each, date)) { date = after(date, 1) }
  date
}

// `good` is every day that the pair could settle on, if there were no holidays past the calendars.
data Model { pair: Pair, trade_date: Date, good: List<Date>, spot: Date }

// There's none unless the calendars cover the trade date and spot.
fn model_of(deal: Deal) -> Model? {
  pair = deal.pair
  trade_date = model_trade_date(pair, deal.now)
  calendars = required(pair)
  good = trade_date.through(after(trade_date, 2000))
    .filter(date => calendars.all(each => works(each, date)))
  spot = model_spot(pair, trade_date)
  if not is_covered(pair, trade_date) or not is_covered(pair, spot) { return none }
  Model { pair, trade_date, good, spot }
}

fn first_from(good: [Date], start: Date) -> Date {
  good.first_where(date => date >= start) else panic("some day is open")
}

fn last_in_month(good: [Date], target: Date) -> Date? {
  good.last_where(date => date.year_month() == target.year_month())
}

fn is_imm_date(date: Date) -> Bool {
  date.month is 3 | 6 | 9 | 12
    and date.weekday() == 3
    and date.with_day(1).through(date).count(day => day.weekday() == 3) == 3
}

// Where the term would end if banks never closed.
fn Model.plain_end(self, term: Term) -> Date {
  match term {
    :today => @trade_date
    :tomorrow => after(@trade_date, 1)
    :spot => after(@trade_date, max(@pair.base.delay, @pair.quote.delay))
    :days(count) => after(@spot, count)
    :weeks(count) => after(@spot, count * 7)
    :months(count) => @spot.plus_months(count) else panic("it's near 2027")
    :value_date(date) => date
    :month_end(month) => month.last_day()
    :imm(count) => after(@spot, 1).through(after(@spot, 100 * count)).filter(is_imm_date)[count - 1]
  }
}

fn Model.follows_month_end(self, term: Term) -> Bool {
  term is :months(_) and @pair.end_of_month and last_in_month(@good, @spot) == @spot
}

// Whether the term is under modified following, and its next open day is in a later month.
fn Model.tries_to_stay(self, term: Term) -> Bool {
  end = @plain_end(term)
  would_leave = first_from(@good, end).year_month() != end.year_month()
  would_leave and match term {
    :days(_) | :weeks(_) => @pair.day_roll == :modified_following
    :months(_) => @pair.month_roll == :modified_following
    else => false
  }
}

fn Model.is_stopped_by_spot(self, term: Term) -> Bool {
  @tries_to_stay(term) and last_in_month(@good, @plain_end(term)) == @spot
}

fn Model.turns_back(self, term: Term) -> Bool {
  term is :month_end(_)
    or @follows_month_end(term)
    or (@tries_to_stay(term) and not @is_stopped_by_spot(term))
}

fn Model.date(self, term: Term) -> Date? {
  end = @plain_end(term)
  if term == :spot { return @spot }
  if term is :today | :value_date(_) {
    return if @good.has(end) and is_covered(@pair, end) { end } else { none }
  }

  if @turns_back(term) {
    return if is_covered(@pair, end.year_month().last_day()) {
      last_in_month(@good, end)
    } else {
      none
    }
  }

  next = first_from(@good, end)
  if is_covered(@pair, next) { next } else { none }
}

// A deal's ladder and its model. Either both exist, or neither does.
fn ladder_and_model(deal: Deal) -> (Ladder, Model)? {
  model = model_of(deal) else {
    expect ladder.build(deal.pair, deal.terms, deal.now) fails :not_covered(_, _)
    return none
  }

  built = ladder.build(deal.pair, deal.terms, deal.now) catch reason { panic("refused: {reason}") }
  (built, model)
}

test "the trade date and its end are the model's" {
  deal = deals.draw(each(0..deals.count))
  (built, model) = ladder_and_model(deal) else return
  expect built.as_of == deal.now
  expect built.trade_date == model.trade_date
  expect built.rolls_at == model_rollover(deal.pair, model.trade_date)
}

test "every term has the model's date, or is listed as having none" {
  deal = deals.draw(each(0..deals.count))
  (built, model) = ladder_and_model(deal) else return
  wanted = Set.of(deal.terms + [:spot])
  expect built.spot_date == model.spot
  expect built.rows.size + built.omitted.size == wanted.size
  for term in wanted {
    expected = model.date(term)
    expect built.rows.first_where(row => row.term == term)?.settlement.date == expected
    expect built.omitted.any(omission => omission.term == term) == (expected is none)
  }

  for row in built.rows {
    expect row.settlement.unadjusted == model.plain_end(row.term)
  }
}

fn model_offer(deal: Deal, date: Date) -> Text {
  missed = model_cutoffs(deal, date).first_where(each => each.at <= deal.now) else return "{date}"
  "{date} {missed.currency} MISSED"
}

fn Model.closed_reason(self, deal: Deal, date: Date) -> Text {
  calendars = required(@pair)
  var causes = List<Text>()
  for each in calendars {
    if each.holidays.get(date) is some(name) { causes.push_unique("{each.name} {name}") }
  }

  if calendars.any(each => rests(each, date)) { causes = ["the weekend"] }
  offered = @good.filter(day => is_covered(@pair, day))
  previous = offered.last_where(day => day < date).map(day => model_offer(deal, day)) else "none"
  next = offered.first_where(day => day > date).map(day => model_offer(deal, day)) else "none"
  "banks are closed for {causes.join(", ")} (previous {previous}, next {next})"
}

fn Model.is_past(self, term: Term) -> Bool {
  match term {
    :value_date(date) => date < @trade_date
    :month_end(month) => month <= @trade_date.year_month() and @good[0] > month.last_day()
    else => false
  }
}

test "the reason that a term has no date is true, and is the first that applies" {
  deal = deals.draw(each(0..deals.count))
  (built, model) = ladder_and_model(deal) else return
  for omission in built.omitted {
    end = model.plain_end(omission.term)
    expect (omission.reason == :before_trade_date) == model.is_past(omission.term)
    expect match omission.reason {
      :before_trade_date => true
      :closed(closed) => omission.term is :today | :value_date(_)
        and closed.date == end
        and is_covered(model.pair, end)
        and not model.good.has(end)
        and "{omission.reason}" == model.closed_reason(deal, end)
      :month_closed(month) => month == end.year_month()
        and is_covered(model.pair, month.last_day())
        and last_in_month(model.good, end) is none
      :not_covered(name, date) => date >= model.trade_date
        and required(model.pair).any(each => each.name == name and date > each.covers.last)
      :out_of_range => false
    }
  }
}

// This doesn't rely on the model.
test "a day that's offered can be asked for and got, and none on its side is nearer" {
  deal = deals.draw(each(0..deals.count))
  built = ladder.build(deal.pair, deal.terms, deal.now) catch :not_covered(_, _) { return }
  for omission in built.omitted {
    :closed(closed) = omission.reason else continue
    first = closed.previous else after(built.trade_date, -5)
    last = closed.next else after(deal.pair.base.calendar.covers.last, 5)
    asked: List<Term> = first.through(last).map(day => :value_date(day))
    got = ladder.build(deal.pair, asked, deal.now).rows.filter(row => row.term != :spot)
    expect got.map(row => row.settlement.date)
      == [closed.previous, closed.next].filter_map(it => it)
  }
}

// No deal's calendars reach as far as 5Y.
const standard_words = "SPOT TOD TOM SN 1W 2W 3W 1M 2M 3M 4M 5M 6M 9M 1Y 2Y 3Y 4Y 5Y"

// Each standard term's date, with the word that names it.
fn Model.standard_dates(self) -> Map<Date, Text> {
  var names = Map<Date, Text>()
  for word in standard_words.words() {
    date = @date(Term.read(word) else panic("it's a term")) else continue
    if not names.has(date) { names[date] = word }
  }

  names
}

fn model_place(date: Date, names: Map<Date, Text>) -> Text {
  if names.get(date) is some(word) { return "on {word}" }
  earlier = names.keys().filter(each => each < date).max() else panic("TOD or TOM is earlier")
  day = time.days_between(earlier, date)
  later =
    names.keys().filter(each => each > date).min() else return "day {day} after {names[earlier]}"
  "day {day} of {time.days_between(earlier, later)} from {names[earlier]} to {names[later]}"
}

test "each broken date has the model's place, and no other row has one" {
  (built, model) = ladder_and_model(deals.draw(each(0..deals.count))) else return
  names = model.standard_dates()
  for row in built.rows {
    is_placed = row.term is :value_date(_) | :month_end(_) | :imm(_)
    expect row.placement.map(place => "{place}")
      == if is_placed { some(model_place(row.settlement.date, names)) } else { none }
  }
}

fn model_cutoffs(deal: Deal, date: Date) -> List<Cutoff> {
  both = [deal.pair.base, deal.pair.quote].map(currency => {
    at = model_moment(currency.cutoff, date)
    left: TimeLeft = if deal.now < at - currency.warning {
      :ample(at - deal.now)
    } else if deal.now < at {
      :approaching(at - deal.now)
    } else {
      :missed
    }

    Cutoff { currency: currency.calendar.name, at, left }
  })

  both.sorted_by(each => each.at)
}

test "each cutoff's currency, time and warning are the model's" {
  deal = deals.draw(each(0..deals.count))
  (built, model) = ladder_and_model(deal) else return
  for row in built.rows {
    [earlier, later] = model_cutoffs(deal, row.settlement.date) else panic("there are two")
    shows_both = earlier.left is not :approaching(_) | :missed and later.left is :approaching(_)
    expect row.cutoff == earlier
    expect row.later_warning == if shows_both { some(later) } else { none }
  }

  expect (built.same_day is not none) == model.good.has(model.trade_date)
  if built.same_day is some(both) { expect both[..] == model_cutoffs(deal, model.trade_date) }
}

// Removes each holiday that isn't among `shown`.
fn keep_only(edit calendar: Calendar, shown: [Closure]) {
  var kept = Map<Date, Text>()
  for closure in shown {
    if closure.calendar == calendar.name and closure.holiday is some(name) {
      expect calendar.holidays.get(closure.date) == name
      kept[closure.date] = name
    }
  }

  calendar.holidays = Frozen.of(kept)
}

fn with_only(pair: Pair, holidays: [Closure]) -> Pair {
  var bare = copy pair
  keep_only(edit bare.base.calendar, holidays)
  keep_only(edit bare.quote.calendar, holidays)
  for edit other in bare.also_open { keep_only(edit other, holidays) }
  bare
}

test "the holidays shown for a date and for spot are real, and enough to put it there" {
  deal = deals.draw(each(0..deals.count))
  (built, _) = ladder_and_model(deal) else return
  spot = built.rows.first_where(row => row.term == :spot) else panic("a ladder has spot")
  for row in built.rows {
    bare = with_only(deal.pair, spot.settlement.moved_by + row.settlement.moved_by)
    again = ladder.build(bare, [row.term], deal.now)
    expect again.rows.first_where(each => each.term == row.term)?.settlement.date
      == row.settlement.date
  }
}

fn without_weekends(take pair: Pair) -> Pair {
  pair.base.calendar.weekend = []
  pair.quote.calendar.weekend = []
  for edit other in pair.also_open { other.weekend = [] }
  pair
}

// Runs the test once for each of the ordinary deals, and once for each of the crowded ones.
fn each_spot_deal() -> Deal {
  if each(false, true) { return deals.draw_crowded(each(0..deals.crowded_count)) }
  deals.draw(each(0..deals.count))
}

test "spot is the same with only the holidays that it shows, and weekends only if it shows one" {
  deal = each_spot_deal()
  built = ladder.build(deal.pair, [], deal.now) catch :not_covered(_, _) { return }
  shown = built.rows[0].settlement.moved_by
  var as_shown = with_only(deal.pair, shown)
  if shown.all(closure => closure.holiday is not none) { as_shown = without_weekends(as_shown) }
  expect model_spot(as_shown, built.trade_date) == built.spot_date
}

test "if spot's holidays are enough, a weekend in its delay is that of a currency that's ready last" {
  deal = each_spot_deal()
  built = ladder.build(deal.pair, [], deal.now) catch :not_covered(_, _) { return }
  shown = built.rows[0].settlement.moved_by
  by_holidays = model_spot(without_weekends(with_only(deal.pair, shown)), built.trade_date)
  if by_holidays != built.spot_date { return }

  both = [deal.pair.base, deal.pair.quote]
  ready = max(model_ready(both[0], built.trade_date), model_ready(both[1], built.trade_date))
  last = both.filter(each => model_ready(each, built.trade_date) == ready)
  for closure in shown.filter(each => each.date < ready) {
    expect last.any(each => each.calendar.name == closure.calendar)
  }
}

// Where the term would settle for another pair. Only spot's own row lets spot move.
fn date_for(pair: Pair, term: Term, built: Ladder) -> Date? {
  if term == :spot { return spot.settle(pair, built.trade_date).date }
  same_spot = Settlement { date: built.spot_date, unadjusted: built.spot_date, moved_by: [] }
  term.settle(pair, built.trade_date, same_spot).date catch _ { none }
}

// This doesn't rely on the model. Either of two holidays may be enough to move a date, so it tries
// every choice among those shown, and leaves the rows with too many choices to the model.
test "each holiday shown moves the date, alone or with some of the others" {
  deal = deals.draw(each(0..deals.count))
  built = ladder.build(deal.pair, deal.terms, deal.now) catch :not_covered(_, _) { return }
  for row in built.rows {
    shown = row.settlement.moved_by.filter(closure => closure.holiday is not none)
    if shown.is_empty() or shown.size > 8 { continue }

    // Each bit of a choice says whether one of the holidays is kept.
    choices = List.filled_by(1 << shown.size, choice => choice)
    dates = choices.map(choice => {
      var kept = List<Closure>()
      for bit, holiday in shown {
        if (choice & (1 << bit)) != 0 { kept.push(holiday) }
      }

      date_for(with_only(deal.pair, kept), row.term, built)
    })

    for bit, _ in shown {
      expect choices.any(choice => dates[choice] != dates[choice ^ (1 << bit)])
    }
  }
}

// The holidays that close a calendar on these days, in the form of `holidays_in`.
fn holidays_on(calendars: [Calendar], days: [Date]) -> List<Text> {
  days.flat_map(
    date => calendars
      .filter(each => each.holidays.has(date) and not rests(each, date))
      .map(each => "{date} {each.name}")
  )
}

// Those of the days that are nobody's weekend.
fn Model.weekdays(self, days: [Date]) -> List<Date> {
  days.filter(date => not required(@pair).any(each => rests(each, date)))
}

// The holidays in the currency's delay that kept spot off one of the days in `missed`.
fn delay_holidays(currency: Currency, delay: [Date], missed: [Date]) -> List<Text> {
  own = currency.calendar
  days = delay.filter(date => missed.any(day => day == date or (day > date and works(own, day))))
  holidays_on([own], days)
}

// The holidays of the currency that's ready last, and those between then and spot.
fn Model.spot_holidays(self) -> List<Text> {
  bare = with_only(@pair, [])
  earliest = max(model_ready(bare.base, @trade_date), model_ready(bare.quote, @trade_date))
  ready = max(model_ready(@pair.base, @trade_date), model_ready(@pair.quote, @trade_date))
  missed = @weekdays(earliest.through(after(ready, -1)))
  in_delay = [@pair.base, @pair.quote]
    .filter(each => model_ready(each, @trade_date) == ready)
    .flat_map(each => delay_holidays(each, after(@trade_date, 1).through(ready), missed))
  in_delay.sorted() + holidays_on(required(@pair), @weekdays(ready.through(@spot)))
}

fn rest_of_month(date: Date) -> List<Date> { date.through(date.year_month().last_day()) }

// Whether `month_roll` alone could stop short of the month's last weekday, or leave the month.
fn Model.needs_month_end_rule(self, term: Term, date: Date) -> Bool {
  end = @plain_end(term)
  @weekdays(rest_of_month(end)).size > 1 or (@pair.month_roll == :following and date < end)
}

// Whether spot is only its month's last open day because of a holiday.
fn Model.spot_needed_holiday(self) -> Bool {
  last_in_month(@good, @spot) == @spot and @weekdays(rest_of_month(@spot)).size > 1
}

fn Model.without_end_of_month(self) -> Model {
  Model { ..self, pair: Pair { ..@pair, end_of_month: false } }
}

// Whether the row is under `end_of_month`, but has the reasons that it would have without it.
fn Model.has_plain_reasons(self, term: Term) -> Bool {
  @follows_month_end(term)
    and @spot_needed_holiday()
    and @without_end_of_month().date(term) == @date(term)
}

fn Model.holidays(self, term: Term, date: Date) -> List<Text> {
  if term == :spot { return @spot_holidays() }
  if @has_plain_reasons(term) { return @without_end_of_month().holidays(term, date) }

  passed = if @follows_month_end(term) and @needs_month_end_rule(term, date) {
    rest_of_month(@spot) + rest_of_month(date)
  } else if @turns_back(term) {
    rest_of_month(date)
  } else if @is_stopped_by_spot(term) {
    @spot.through(date)
  } else {
    @plain_end(term).through(date)
  }

  holidays_on(required(@pair), @weekdays(passed))
}

test "a row shows the holidays on the days that it was moved past, once each, and no others" {
  (built, model) = ladder_and_model(deals.draw(each(0..deals.count))) else return
  for row in built.rows {
    expect samples.holidays_in(row.settlement.moved_by)
      == model.holidays(row.term, row.settlement.date)
  }
}

test "requiring a calendar that's required already changes nothing" {
  deal = deals.draw(each(0..deals.count))
  built = ladder.build(deal.pair, deal.terms, deal.now) catch :not_covered(_, _) { return }
  for again in required(deal.pair) {
    pair = Pair { ..deal.pair, also_open: deal.pair.also_open + [again] }
    expect ladder.build(pair, deal.terms, deal.now) == built
  }
}

// This doesn't rely on the model.
test "day_roll changes only terms in days and weeks that would have left their month" {
  deal = deals.draw(each(0..deals.count))
  plain = ladder.build(
    Pair { ..deal.pair, day_roll: :following },
    deal.terms,
    deal.now,
  ) catch :not_covered(_, _) {
    return
  }

  modified = ladder.build(Pair { ..deal.pair, day_roll: :modified_following }, deal.terms, deal.now)
  for row in plain.rows {
    has_left = row.settlement.date.year_month() != row.settlement.unadjusted.year_month()
    if row.term is :days(_) | :weeks(_) and has_left { continue }
    expect modified.rows.first_where(each => each.term == row.term)?.settlement == row.settlement
  }

  expect modified.omitted.filter(each => each.term is not :days(_) | :weeks(_))
    == plain.omitted.filter(each => each.term is not :days(_) | :weeks(_))
}

test "if a holiday made spot a month end, a date that end_of_month didn't change keeps its reasons" {
  deal = deals.draw(each(0..deals.count))
  (built, model) = ladder_and_model(deal) else return
  if not model.spot_needed_holiday() { return }

  without = ladder.build(Pair { ..deal.pair, end_of_month: false }, deal.terms, deal.now)
  for row in built.rows.filter(row => model.follows_month_end(row.term)) {
    plain = without.rows.first_where(each => each.term == row.term) else continue
    if plain.settlement.date == row.settlement.date {
      expect row.settlement == Settlement { ..plain.settlement, month_rule: :month_end }
    }
  }
}

fn reopen(edit calendar: Calendar, date: Date) {
  calendar.holidays.edit_value(holidays => { _ = holidays.swap_remove(date) })
}

// Spot is left out, since a holiday that it doesn't show can hold it up just as long as one that it
// does. A row that has the reasons it would without `end_of_month` is tried without that.
test "a term would be different if banks opened on a holiday that it shows" {
  deal = deals.draw(each(0..deals.count))
  (built, model) = ladder_and_model(deal) else return
  for row in built.rows.filter(row => row.term != :spot) {
    is_plain = model.has_plain_reasons(row.term)

    // The first and the last are where a stray holiday would be.
    days = row.settlement.moved_by
      .filter(closure => closure.holiday is not none)
      .map(closure => closure.date)
    for date in days.first_items(1) + days.last_items(1) {
      var opened = copy deal.pair
      if is_plain { opened.end_of_month = false }
      reopen(edit opened.base.calendar, date)
      reopen(edit opened.quote.calendar, date)
      for edit other in opened.also_open { reopen(edit other, date) }

      again =
        ladder.build(opened, [row.term], deal.now).rows.first_where(each => each.term == row.term)
      expect again?.settlement.date != row.settlement.date
        or (not is_plain and again?.settlement.month_rule != row.settlement.month_rule)
    }
  }
}

fn shows(daily: DailyTime, moment: Moment) -> Bool {
  daily.zone.to_local(moment).time == daily.time
}

// The rarer cases that a deal meets.
fn edges_met(deal: Deal) -> List<Text> {
  pair = deal.pair
  var met = List<Text>()
  (built, model) = ladder_and_model(deal) else {
    is_spot_at_fault = is_covered(pair, model_trade_date(pair, deal.now))
    return [if is_spot_at_fault { "spot isn't covered" } else { "the trade date isn't covered" }]
  }

  if built.rolls_at - deal.now == 1us { met.push("just before a rollover") }
  if model_rollover(pair, after(built.trade_date, -1)) == deal.now { met.push("on a rollover") }
  if built.same_day is some(both) and both[0].at == deal.now { met.push("on a cutoff") }
  if not shows(pair.rollover.at, built.rolls_at) { met.push("the clocks skip the rollover") }
  if shows(pair.rollover.at, built.rolls_at + 1h) { met.push("the clocks repeat the rollover") }

  for row in built.rows {
    if not is_covered(pair, after(row.settlement.date, 1)) { met.push("the last day covered") }
    if row.term is :months(_) and row.settlement.month_rule is some(rule) { met.push(rule.label) }
    if row.term is :days(_) | :weeks(_) and row.settlement.odd_days() < 0 {
      met.push("day_roll turns back")
    }

    if model.has_plain_reasons(row.term) {
      met.push(match row.settlement.odd_days().sign() {
        -1 => "a month end turns back anyway"
        0 => "a month end is on its plain date"
        else => "a month end is rolled to anyway"
      })
    }

    if model.is_stopped_by_spot(row.term) {
      between = model.spot.through(after(row.settlement.unadjusted, -1))
      is_by_holiday = model.weekdays(between).size > 1
      met.push(
        if is_by_holiday { "day_roll meets spot past a holiday" } else { "day_roll meets spot" }
      )
    }

    if row.term is :imm(_) and row.settlement.odd_days() > 0 { met.push("an IMM date rolls") }
    if row.later_warning is not none { met.push("only the later cutoff warns") }
    if row.placement is some(:on(_)) { met.push("a date is on a standard term") }
    if row.placement is some(:after(_, _)) { met.push("no standard term is later") }
    if row.placement is some(:between(_, _, _, length)) and length > 400 {
      met.push("a year is passed over")
    }
  }

  for omission in built.omitted {
    if omission.reason == :before_trade_date {
      is_own_month = model.plain_end(omission.term) >= built.trade_date
      met.push(if is_own_month { "a month has no open day left" } else { "a date is past" })
    }

    if omission.reason is :closed(closed) {
      if closed.previous is none { met.push("no previous day is offered") }
      if closed.next is none { met.push("no next day is offered") }
      if closed.previous_missed is not none { met.push("the previous day is missed") }
      if closed.next_missed is not none { met.push("the next day is missed") }
      if samples.holidays_in(closed.closures).size > 1 { met.push("two holidays close a day") }
    }

    month = if omission.term is :days(_) | :weeks(_) { "day_roll's month" } else { "a month" }
    if omission.reason is :month_closed(_) { met.push("{month} is closed") }
    if model.turns_back(omission.term) and is_covered(pair, model.plain_end(omission.term)) {
      if omission.reason is :not_covered(_, _) { met.push("{month} is partly covered") }
    }
  }

  met
}

test "the deals meet every edge" {
  var met = Set<Text>()
  for seed in 0..deals.count { met.extend(edges_met(deals.draw(seed))) }
  expect met.keys().sorted() == [
    "a date is on a standard term",
    "a date is past",
    "a month end is on its plain date",
    "a month end is rolled to anyway",
    "a month end turns back anyway",
    "a month has no open day left",
    "a month is closed",
    "a month is partly covered",
    "a year is passed over",
    "an IMM date rolls",
    "day_roll meets spot",
    "day_roll meets spot past a holiday",
    "day_roll turns back",
    "day_roll's month is closed",
    "day_roll's month is partly covered",
    "just before a rollover",
    "kept in month",
    "month end",
    "no next day is offered",
    "no previous day is offered",
    "no standard term is later",
    "on a cutoff",
    "on a rollover",
    "only the later cutoff warns",
    "spot isn't covered",
    "the clocks repeat the rollover",
    "the clocks skip the rollover",
    "the last day covered",
    "the next day is missed",
    "the previous day is missed",
    "the trade date isn't covered",
    "two holidays close a day",
  ]
}
