// Which closed days spot's row shows.
part of spot

// Whether what `spot` says of how it was moved is true.
pub spec fn has_spot_reasons(spot: Settlement, pair: Pair, trade_date: Date) -> Bool {
  opaque
  time.days_between(trade_date, spot.unadjusted) == longer_delay(pair)
    and spot.month_rule is none
    and every closure in spot.moved_by { held_up_spot(closure, pair, trade_date, spot.date) }
}

// Whether `closure` lengthened a currency's delay, is a weekend that spot was moved past, or closed
// a day that spot could have been on.
pub spec fn held_up_spot(closure: Closure, pair: Pair, trade_date: Date, spot: Date) -> Bool {
  opaque
  closure.date < spot
    and (lengthened_delay(closure, pair.base, trade_date)
      or lengthened_delay(closure, pair.quote, trade_date)
      or is_weekend_after_delay(closure, pair, trade_date)
      or (is_real(closure, pair.required())
        and has_had_delay(pair.base, trade_date, closure.date)
        and has_had_delay(pair.quote, trade_date, closure.date)))
}

// Whether `closure` is one of the currency's own, on a day that so didn't count toward its delay.
pub spec fn lengthened_delay(closure: Closure, currency: Currency, trade_date: Date) -> Bool {
  is_closure_of(closure, currency.calendar)
    and closure.date > trade_date
    and not has_had_delay(currency, trade_date, closure.date)
}

// Whether `closure` is a weekend that comes once the longer delay has run in plain days.
pub spec fn is_weekend_after_delay(closure: Closure, pair: Pair, trade_date: Date) -> Bool {
  closure.holiday is none
    and is_real(closure, pair.required())
    and time.days_between(trade_date, closure.date) >= longer_delay(pair)
}

// What `settle` worked out on its way to spot.
data Search {
  trade_date: Date,
  base: Wait,
  quote: Wait,
  ready: Date,  // When both currencies have had their delays.
  unadjusted: Date,
  spot: Date,
}

spec fn Search.is_true_of(self, pair: Pair) -> Bool {
  pair.is_open(@spot)
    and @ready <= @spot
    and @ready == max(@base.ready, @quote.ready)
    and time.days_between(@trade_date, @unadjusted) == longer_delay(pair)
    and @base.is_true_of(pair.base, @trade_date)
    and @quote.is_true_of(pair.quote, @trade_date)
}

// Chooses closures that are enough to put spot where it is, with no holiday that had nothing to do
// with it (rule 8 in NOTES.md). They come from the delay that ended last, and from the days that
// spot then rolled over. Where those leave out a weekend that's needed, the weekends are added.
fn Search.reasons(self, pair: Pair) -> List<Closure> {
  proved require @is_true_of(pair)
  claim every closure in result { held_up_spot(closure, pair, @trade_date, @spot) }

  calendars = pair.calendars()
  in_delay = @closures_in_last_delay(pair, calendars)
  rolled_over = closures(calendars, @ready, @spot)
  prove every closure in in_delay { held_up_spot(closure, pair, @trade_date, @spot) }
  prove every closure in rolled_over { held_up_spot(closure, pair, @trade_date, @spot) }
  shown = in_delay + rolled_over

  // The row just says `weekend`, so any one stands for them all.
  if shown.any(closure => closure.holiday is none) { return shown }
  if are_enough(shown, pair, @trade_date, @spot) { return shown }

  // A holiday was left out as idle because of another calendar's weekend, which has to be shown.
  (shown + @weekends_passed(pair)).sorted_by(closure => closure.date)
}

// Only the currency that's ready last holds up spot. In a tie, one currency's holidays made no
// difference if the other took just as long without any.
fn Search.closures_in_last_delay(self, pair: Pair, calendars: [Calendar]) -> List<Closure> {
  claim every closure in result { @base.skipped.has(closure) or @quote.skipped.has(closure) }

  earliest = max(@base.ready_if_no_holidays, @quote.ready_if_no_holidays)
  base = @base.closures_that_mattered(pair.base.calendar, calendars, earliest)
  quote = @quote.closures_that_mattered(pair.quote.calendar, calendars, earliest)

  if @base.ready > @quote.ready { return base }
  if @quote.ready > @base.ready { return quote }
  if base.all(closure => closure.holiday is none) { return base }
  if quote.all(closure => closure.holiday is none) { return quote }
  (base + quote).sorted_by(closure => closure.date)
}

// But for holidays, spot could be on any day from `earliest` that's nobody's weekend. A holiday is
// idle, and is left out, unless it closed one of those days or left its currency waiting on one.
fn Wait.closures_that_mattered(
  self,
  own: Calendar,
  calendars: [Calendar],
  earliest: Date,
) -> List<Closure> {
  claim every closure in result { @skipped.has(closure) }

  last_day_waiting = earliest.through(@ready)
    .last_where(day => day < @ready and own.is_open(day) and not is_any_weekend(calendars, day))
  @skipped.filter(
    closure => closure.holiday is none
      or (closure.date >= earliest and not is_any_weekend(calendars, closure.date))
      or (last_day_waiting is some(day) and closure.date < day)
  )
}

// Whether these holidays would keep spot off every earlier day, if banks closed for nothing else.
fn are_enough(holidays: [Closure], pair: Pair, trade_date: Date, spot: Date) -> Bool {
  closed = Set.of(holidays.map(each => each.date))
  last_open =
    trade_date.through(spot).last_where(day => day < spot and not closed.has(day)) else return true

  // A currency that's still waiting on the last open day is waiting on the earlier ones too.
  [pair.base, pair.quote].any(currency => {
    lost = holidays.count(each => each.calendar == currency.calendar.name and each.date < last_open)
    time.days_between(trade_date, last_open) - lost < currency.delay
  })
}

// The weekends that either delay skipped before spot's plain date, and all from then to spot.
fn Search.weekends_passed(self, pair: Pair) -> List<Closure> {
  proved require @is_true_of(pair)
  claim every closure in result { held_up_spot(closure, pair, @trade_date, @spot) }

  early = (@base.skipped + @quote.skipped).filter(closure => closure.date < @unadjusted)
  (early + closures(pair.calendars(), @unadjusted, @spot)).filter(
    closure => closure.holiday is none
  )
}
