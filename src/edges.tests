// Checks that the random deals meet each of the rarer cases, so that the tests on them try it.
import ./comparison { ladder_and_model }
import ./daily_time { DailyTime }
import ./deals { Deal, after }
import ../ladder { Ladder, Omission, Row }
import ./model { Model, is_covered, model_rollover, model_trade_date }
import ./samples

fn edges_met(deal: Deal) -> List<Text> {
  (built, model) = ladder_and_model(deal) else {
    is_spot_at_fault = is_covered(deal.pair, model_trade_date(deal.pair, deal.now))
    return [if is_spot_at_fault { "spot isn't covered" } else { "the trade date isn't covered" }]
  }

  clock_edges(deal, built)
    + built.rows.flat_map(row => date_edges(row, model))
    + built.rows.filter_map(place_edge)
    + built.omitted.flat_map(omission => omission_edges(omission, model))
}

fn clock_edges(deal: Deal, built: Ladder) -> List<Text> {
  pair = deal.pair
  var met = List<Text>()
  if built.rolls_at - deal.now == 1us { met.push("just before a rollover") }
  if model_rollover(pair, after(built.trade_date, -1)) == deal.now { met.push("on a rollover") }
  if not shows(pair.rollover.at, built.rolls_at) { met.push("the clocks skip the rollover") }
  if shows(pair.rollover.at, built.rolls_at + 1h) { met.push("the clocks repeat the rollover") }
  if built.same_day is some(both) and both[0].at == deal.now { met.push("on a cutoff") }
  if built.rows.any(row => row.later_warning is not none) {
    met.push("only the later cutoff warns")
  }

  met
}

fn shows(daily: DailyTime, moment: Moment) -> Bool {
  daily.zone.to_local(moment).time == daily.time
}

fn date_edges(row: Row, model: Model) -> List<Text> {
  odd_days = row.settlement.odd_days()
  var met = List<Text>()
  if not is_covered(model.pair, after(row.settlement.date, 1)) { met.push("the last day covered") }
  if row.term is :months(_) and row.settlement.month_rule is some(rule) { met.push(rule.label) }
  if row.term is :days(_) | :weeks(_) and odd_days < 0 { met.push("day_roll turns back") }
  if row.term is :imm(_) and odd_days > 0 { met.push("an IMM date rolls") }
  if model.has_plain_reasons(row.term) {
    met.push(match odd_days.sign() {
      -1 => "a month end turns back anyway"
      0 => "a month end is on its plain date"
      else => "a month end is rolled to anyway"
    })
  }

  if model.is_stopped_by_spot(row.term) {
    between = model.spot.through(after(row.settlement.unadjusted, -1))
    is_by_holiday = model.weekdays(between).size > 1
    met.push(
      if is_by_holiday { "day_roll meets spot past a holiday" } else { "day_roll meets spot" }
    )
  }

  met
}

fn place_edge(row: Row) -> Text? {
  match try row.placement {
    :on(_) => "a date is on a standard term"
    :after(_, _) => "no standard term is later"
    :between(_, _, _, length) => if length > 400 { "a year is passed over" } else { none }
  }
}

fn omission_edges(omission: Omission, model: Model) -> List<Text> {
  end = model.plain_end(omission.term)
  month = if omission.term is :days(_) | :weeks(_) { "day_roll's month" } else { "a month" }
  var met = List<Text>()
  match omission.reason {
    :before_trade_date => met.push(
      if end >= model.trade_date { "a month has no open day left" } else { "a date is past" }
    )
    :closed(closed) => {
      if closed.previous is none { met.push("no previous day is offered") }
      if closed.next is none { met.push("no next day is offered") }
      if closed.previous_missed is not none { met.push("the previous day is missed") }
      if closed.next_missed is not none { met.push("the next day is missed") }
      if samples.holidays_in(closed.closures).size > 1 { met.push("two holidays close a day") }
    }
    :month_closed(_) => met.push("{month} is closed")
    :not_covered(_, _) => {
      if model.turns_back(omission.term) and is_covered(model.pair, end) {
        met.push("{month} is partly covered")
      }
    }
    :out_of_range => {}
  }

  met
}

test "the deals meet every edge" {
  var met = Set<Text>()
  for seed in 0..deals.count { met.extend(edges_met(deals.draw(seed))) }
  expect met.keys().sorted() == [
    "a date is on a standard term",
    "a date is past",
    "a month end is on its plain date",
    "a month end is rolled to anyway",
    "a month end turns back anyway",
    "a month has no open day left",
    "a month is closed",
    "a month is partly covered",
    "a year is passed over",
    "an IMM date rolls",
    "day_roll meets spot",
    "day_roll meets spot past a holiday",
    "day_roll turns back",
    "day_roll's month is closed",
    "day_roll's month is partly covered",
    "just before a rollover",
    "kept in month",
    "month end",
    "no next day is offered",
    "no previous day is offered",
    "no standard term is later",
    "on a cutoff",
    "on a rollover",
    "only the later cutoff warns",
    "spot isn't covered",
    "the clocks repeat the rollover",
    "the clocks skip the rollover",
    "the last day covered",
    "the next day is missed",
    "the previous day is missed",
    "the trade date isn't covered",
    "two holidays close a day",
  ]
}
