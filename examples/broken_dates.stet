// Asks for a customer's dates, and reads where each lies or what to offer instead.
import ladder { Term }
import time { Date, YearMonth }
import ladder/desk

const desk_file: [u8] = embed "desk.json"

fn main() {
  supplied = desk.parse(desk_file)
  pair = supplied.pairs.get("EUR/USD") else panic("the example desk has EUR/USD")
  dealt_at = time.parse("2027-03-25T14:20:00Z") else panic("that's a valid time")
  terms: List<Term> = [
    :value_date(Date { year: 2027, month: 5, day: 31 }),
    :month_end(YearMonth { year: 2027, month: 10 }),
    :imm(1),
  ]

  built = ladder.build(pair, terms, dealt_at)
  for row in built.rows {
    if row.placement is some(:between(earlier, later, day, length)) {
      Console.print("{row.term} is {day}/{length} of the way from {earlier.date} to {later.date}")
    }
  }

  for omission in built.omitted {
    :closed(closed) = omission.reason else continue
    if closed.next is some(next) and closed.next_missed is none {
      Console.print("Offer {next} instead of {closed.date}")
    }
  }
}
