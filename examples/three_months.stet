// Uses the library to find when a three-month EUR/USD forward settles.
import ladder
import time
import ladder/desk

const desk_file: [u8] = embed "desk.json"

fn main() {
  supplied = desk.parse(desk_file)
  pair = supplied.pairs.get("EUR/USD") else panic("the example desk has EUR/USD")
  dealt_at = time.parse("2027-03-25T14:20:00Z") else panic("that's a valid time")
  for row in ladder.build(pair, [:months(3)], dealt_at).rows {
    Console.print(
      "{row.term} settles on {row.settlement.date}, {row.days_from_spot} days from spot"
    )
  }
}
