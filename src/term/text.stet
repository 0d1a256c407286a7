// How a term is written and read.
part of term

pub Term is Shown {
  fn text(self) -> Text {
    match self {
      :today => "TOD"
      :tomorrow => "TOM"
      :spot => "SPOT"
      :days(1) => "SN"
      :days(count) => "{count}D"
      :weeks(count) => "{count}W"
      :months(count) if count % 12 == 0 => "{count / 12}Y"
      :months(count) => "{count}M"
      :value_date(date) => "{date}"
      :month_end(month) => "{month}"
      :imm(count) => "IMM{count}"
    }
  }
}

pub Term is FromText {
  misfit =
    "must be TOD, TOM, SPOT, SN or a term such as 10D, 1W, 3M, 1Y, 2027-06-16, 2027-05 or IMM1"

  fn read(text: Str) -> Term? {
    if Date.parse(text) is some(date) { return :value_date(date) }
    if YearMonth.parse(text) is some(month) { return :month_end(month) }

    word = text.upper_ascii()
    match word {
      "TOD" => :today
      "TOM" => :tomorrow
      "SPOT" => :spot
      "SN" => :days(1)
      else => read_forward(word)
    }
  }
}

fn read_forward(word: [u8]) -> Term? {
  if word.strip_prefix("IMM") is some(digits) {
    return :imm(try Count.of(try digits.parse_digits(10)))
  }

  unit = try word.last()
  count = try Count.of(try word[..word.size - 1].parse_digits(10))
  match unit {
    'D' => :days(count)
    'W' => :weeks(count)
    'M' => :months(count)
    'Y' => :months(try Count.of(12 * count))
    else => none
  }
}
