// A slow, plain model of the ladder, which shares no rule with the library. It has no tests of its
// own: comparison.tests holds the library to it.
import time { Date }
import ./calendar { Calendar, Weekday }
import ./cutoff { Cutoff, TimeLeft }
import ./daily_time { DailyTime }
import ./deals { Deal, after }
import ./pair { Currency, Pair }
import ./samples { with_only }
import ./term { Term }

pub fn required(pair: Pair) -> List<Calendar> {
  [pair.base.calendar, pair.quote.calendar] + pair.also_open
}

fn rests(calendar: Calendar, date: Date) -> Bool {
  calendar.weekend.has(Weekday.all[date.weekday() - 1])
}

fn works(calendar: Calendar, date: Date) -> Bool {
  not calendar.holidays.has(date) and not rests(calendar, date)
}

pub fn is_covered(pair: Pair, date: Date) -> Bool {
  required(pair).all(each => each.covers.first <= date <= each.covers.last)
}

// The trade date and spot

// Reads the time by the zone's offsets of two days before and after, and takes the earliest reading
// that the clocks really show. If they skip it, that's the earlier of the two.
fn model_moment(daily: DailyTime, date: Date) -> Moment {
  wall = date.at(daily.time)
  readings = [-48h, 48h].map(away => wall - 1s * daily.zone.offset_at(wall + away).seconds)
  shown = readings.filter(reading => reading + 1s * daily.zone.offset_at(reading).seconds == wall)
  shown.min() else min(readings[0], readings[1])
}

pub fn model_rollover(pair: Pair, date: Date) -> Moment {
  model_moment(pair.rollover.at, after(date, if pair.rollover.next_day { 1 } else { 0 }))
}

// The trade date follows the latest day that has rolled over, skipping a weekend that both share.
pub fn model_trade_date(pair: Pair, now: Moment) -> Date {
  var date = after(time.date(now), 5)
  while model_rollover(pair, after(date, -1)) > now { date = after(date, -1) }
  while rests(pair.base.calendar, date) and rests(pair.quote.calendar, date) {
    date = after(date, 1)
  }

  date
}

pub fn model_ready(currency: Currency, trade_date: Date) -> Date {
  working = after(trade_date, 1)
    .through(after(trade_date, 200))
    .filter(date => works(currency.calendar, date))
  ([trade_date] + working)[currency.delay]
}

pub fn model_spot(pair: Pair, trade_date: Date) -> Date {
  var date = max(model_ready(pair.base, trade_date), model_ready(pair.quote, trade_date))
  while not required(pair).all(each => works(each, date)) { date = after(date, 1) }
  date
}

// Each term's date

// `good` is every day that the pair could settle on, if there were no holidays past the calendars.
pub data Model { pair: Pair, trade_date: Date, good: List<Date>, spot: Date }

// There's none unless the calendars cover the trade date and spot.
pub fn model_of(deal: Deal) -> Model? {
  pair = deal.pair
  trade_date = model_trade_date(pair, deal.now)
  calendars = required(pair)
  good = trade_date.through(after(trade_date, 2000))
    .filter(date => calendars.all(each => works(each, date)))
  spot = model_spot(pair, trade_date)
  if not is_covered(pair, trade_date) or not is_covered(pair, spot) { return none }
  Model { pair, trade_date, good, spot }
}

fn first_from(good: [Date], start: Date) -> Date {
  good.first_where(date => date >= start) else panic("some day is open")
}

pub fn last_in_month(good: [Date], target: Date) -> Date? {
  good.last_where(date => date.year_month() == target.year_month())
}

fn is_imm_date(date: Date) -> Bool {
  date.month is 3 | 6 | 9 | 12
    and date.weekday() == 3
    and date.with_day(1).through(date).count(day => day.weekday() == 3) == 3
}

// Where the term would end if banks never closed.
pub fn Model.plain_end(self, term: Term) -> Date {
  match term {
    :today => @trade_date
    :tomorrow => after(@trade_date, 1)
    :spot => after(@trade_date, max(@pair.base.delay, @pair.quote.delay))
    :days(count) => after(@spot, count)
    :weeks(count) => after(@spot, count * 7)
    :months(count) => @spot.plus_months(count) else panic("it's near 2027")
    :value_date(date) => date
    :month_end(month) => month.last_day()
    :imm(count) => after(@spot, 1).through(after(@spot, 100 * count)).filter(is_imm_date)[count - 1]
  }
}

pub fn Model.follows_month_end(self, term: Term) -> Bool {
  term is :months(_) and @pair.end_of_month and last_in_month(@good, @spot) == @spot
}

// Whether the term is under modified following, and its next open day is in a later month.
fn Model.tries_to_stay(self, term: Term) -> Bool {
  end = @plain_end(term)
  would_leave = first_from(@good, end).year_month() != end.year_month()
  would_leave and match term {
    :days(_) | :weeks(_) => @pair.day_roll == :modified_following
    :months(_) => @pair.month_roll == :modified_following
    else => false
  }
}

pub fn Model.is_stopped_by_spot(self, term: Term) -> Bool {
  @tries_to_stay(term) and last_in_month(@good, @plain_end(term)) == @spot
}

pub fn Model.turns_back(self, term: Term) -> Bool {
  term is :month_end(_)
    or @follows_month_end(term)
    or (@tries_to_stay(term) and not @is_stopped_by_spot(term))
}

pub fn Model.date(self, term: Term) -> Date? {
  end = @plain_end(term)
  if term == :spot { return @spot }
  if term is :today | :value_date(_) {
    return if @good.has(end) and is_covered(@pair, end) { end } else { none }
  }

  if @turns_back(term) {
    return if is_covered(@pair, end.year_month().last_day()) {
      last_in_month(@good, end)
    } else {
      none
    }
  }

  next = first_from(@good, end)
  if is_covered(@pair, next) { next } else { none }
}

// The holidays that a row shows

// The holidays that close a calendar on these days, in the form of `holidays_in`.
fn holidays_on(calendars: [Calendar], days: [Date]) -> List<Text> {
  days.flat_map(
    date => calendars
      .filter(each => each.holidays.has(date) and not rests(each, date))
      .map(each => "{date} {each.name}")
  )
}

// Those of the days that are nobody's weekend.
pub fn Model.weekdays(self, days: [Date]) -> List<Date> {
  days.filter(date => not required(@pair).any(each => rests(each, date)))
}

// The holidays in the currency's delay that kept spot off one of the days in `missed`.
fn delay_holidays(currency: Currency, delay: [Date], missed: [Date]) -> List<Text> {
  own = currency.calendar
  days = delay.filter(date => missed.any(day => day == date or (day > date and works(own, day))))
  holidays_on([own], days)
}

// The holidays of the currency that's ready last, and those between then and spot.
fn Model.spot_holidays(self) -> List<Text> {
  bare = with_only(@pair, [])
  earliest = max(model_ready(bare.base, @trade_date), model_ready(bare.quote, @trade_date))
  ready = max(model_ready(@pair.base, @trade_date), model_ready(@pair.quote, @trade_date))
  missed = @weekdays(earliest.through(after(ready, -1)))
  in_delay = [@pair.base, @pair.quote]
    .filter(each => model_ready(each, @trade_date) == ready)
    .flat_map(each => delay_holidays(each, after(@trade_date, 1).through(ready), missed))
  in_delay.sorted() + holidays_on(required(@pair), @weekdays(ready.through(@spot)))
}

fn rest_of_month(date: Date) -> List<Date> { date.through(date.year_month().last_day()) }

// Whether `month_roll` alone could stop short of the month's last weekday, or leave the month.
fn Model.needs_month_end_rule(self, term: Term, date: Date) -> Bool {
  end = @plain_end(term)
  @weekdays(rest_of_month(end)).size > 1 or (@pair.month_roll == :following and date < end)
}

// Whether spot is only its month's last open day because of a holiday.
pub fn Model.spot_needed_holiday(self) -> Bool {
  last_in_month(@good, @spot) == @spot and @weekdays(rest_of_month(@spot)).size > 1
}

fn Model.without_end_of_month(self) -> Model {
  Model { ..self, pair: Pair { ..@pair, end_of_month: false } }
}

// Whether the row is under `end_of_month`, but has the reasons that it would have without it.
pub fn Model.has_plain_reasons(self, term: Term) -> Bool {
  @follows_month_end(term)
    and @spot_needed_holiday()
    and @without_end_of_month().date(term) == @date(term)
}

pub fn Model.holidays(self, term: Term, date: Date) -> List<Text> {
  if term == :spot { return @spot_holidays() }
  if @has_plain_reasons(term) { return @without_end_of_month().holidays(term, date) }

  passed = if @follows_month_end(term) and @needs_month_end_rule(term, date) {
    rest_of_month(@spot) + rest_of_month(date)
  } else if @turns_back(term) {
    rest_of_month(date)
  } else if @is_stopped_by_spot(term) {
    @spot.through(date)
  } else {
    @plain_end(term).through(date)
  }

  holidays_on(required(@pair), @weekdays(passed))
}

// Cutoffs

pub fn model_cutoffs(deal: Deal, date: Date) -> List<Cutoff> {
  both = [deal.pair.base, deal.pair.quote].map(currency => {
    at = model_moment(currency.cutoff, date)
    left: TimeLeft = if deal.now < at - currency.warning {
      :ample(at - deal.now)
    } else if deal.now < at {
      :approaching(at - deal.now)
    } else {
      :missed
    }

    Cutoff { currency: currency.calendar.name, at, left }
  })

  both.sorted_by(each => each.at)
}

// Why a term has no date

fn model_offer(deal: Deal, date: Date) -> Text {
  missed = model_cutoffs(deal, date).first_where(each => each.at <= deal.now) else return "{date}"
  "{date} {missed.currency} MISSED"
}

pub fn Model.closed_reason(self, deal: Deal, date: Date) -> Text {
  calendars = required(@pair)
  var causes = List<Text>()
  for each in calendars {
    if each.holidays.get(date) is some(name) { causes.push_unique("{each.name} {name}") }
  }

  if calendars.any(each => rests(each, date)) { causes = ["the weekend"] }
  offered = @good.filter(day => is_covered(@pair, day))
  previous = offered.last_where(day => day < date).map(day => model_offer(deal, day)) else "none"
  next = offered.first_where(day => day > date).map(day => model_offer(deal, day)) else "none"
  "banks are closed for {causes.join(", ")} (previous {previous}, next {next})"
}

pub fn Model.is_past(self, term: Term) -> Bool {
  match term {
    :value_date(date) => date < @trade_date
    :month_end(month) => month <= @trade_date.year_month() and @good[0] > month.last_day()
    else => false
  }
}

// Where a broken date lies

// No deal's calendars reach as far as 5Y.
const standard_words = "SPOT TOD TOM SN 1W 2W 3W 1M 2M 3M 4M 5M 6M 9M 1Y 2Y 3Y 4Y 5Y"

// Each standard term's date, with the word that names it.
pub fn Model.standard_dates(self) -> Map<Date, Text> {
  var names = Map<Date, Text>()
  for word in standard_words.words() {
    date = @date(samples.term_of(word)) else continue
    if not names.has(date) { names[date] = word }
  }

  names
}

pub fn model_place(date: Date, names: Map<Date, Text>) -> Text {
  if names.get(date) is some(word) { return "on {word}" }
  earlier = names.keys().filter(each => each < date).max() else panic("TOD or TOM is earlier")
  day = time.days_between(earlier, date)
  later =
    names.keys().filter(each => each > date).min() else return "day {day} after {names[earlier]}"
  "day {day} of {time.days_between(earlier, later)} from {names[earlier]} to {names[later]}"
}
