// Reads what's typed into the fields.
import ./settings { Cpu, Memory, mib_per_gib }
import ./words

pub table Measure | step: Int {
  count           | 1
  memory          | 256
  cpu             | 250
}

// The numbers that a field accepts.
pub data Scale { measure: Measure, low: Int, high: Int, may_be_empty: Bool = false }

fn Scale.checked(self, number: Int) -> Int? {
  if @low <= number <= @high { number } else { none }
}

pub fn Scale.parse(self, text: Str) -> Int? {
  match @measure {
    :count => @checked(try text.trim().to_int())
    :memory => @checked(try parse_memory(text))
    :cpu => @checked(try parse_cpu(text))
  }
}

pub fn Scale.text(self, number: Int) -> Text {
  match @measure {
    :count => "{number}"
    :memory => words.memory(number)
    :cpu => words.cpu(number)
  }
}

pub fn Scale.advice(self) -> Text {
  what = match @measure {
    :count => "a whole number"
    :memory => "an amount in MiB or GiB,"
    :cpu => "an amount such as 250m or 0.25,"
  }

  range = "{what} from {@text(@low)} to {@text(@high)}"
  if @may_be_empty { "{range}, or leave it empty" } else { range }
}

// These go to the next round number, if that's in range.
pub fn Scale.below(self, number: Int) -> Int? {
  @checked((number - 1).floor_div(@measure.step) * @measure.step)
}

pub fn Scale.above(self, number: Int) -> Int? {
  @checked((number / @measure.step + 1) * @measure.step)
}

// Splits an amount into its number and its unit.
fn split_amount(text: Str) -> (Text, Text) {
  lowered = text.trim().lower_ascii()
  unit_start = lowered.bytes.find_where(it => not it.is_digit() and it != '.') else lowered.size
  (lowered[..unit_start], lowered[unit_start..].trim())
}

// Nobody means 4 MiB by "4", or 512 GiB by "512", so a bare number under this is in GiB.
const least_bare_mib = 64.0

// Reads an amount such as "512Mi" or "1.5 GiB", and rounds it up to a whole MiB.
fn parse_memory(text: Str) -> Memory? {
  (numeral, unit) = split_amount(text)
  number = try numeral.to_float()
  scale = match unit {
    "mi" | "mib" => 1
    "gi" | "gib" => mib_per_gib
    "" => if number < least_bare_mib { mib_per_gib } else { 1 }
    else => return none
  }

  Memory.of(try (number * F64(scale)).ceil().to_int())
}

expect parse_memory("512Mi") == 512 and parse_memory(" 1.5 GiB ") == 1536
expect parse_memory("4") == 4096 and parse_memory("64") == 64 and parse_memory("0.1gi") == 103
expect parse_memory(each("", "lots", "-1", "1,5 GiB", "2 GB", "1025 GiB", "1e3", "4é")) is none

// Reads an amount such as "250m" or "0.25 cores", and rounds it up to a thousandth. It works on the
// digits, since in floating point 2.007 cores would round up to 2.008.
fn parse_cpu(text: Str) -> Cpu? {
  (numeral, unit) = split_amount(text)
  if numeral.to_float() is none { return none }
  decimals = match unit {
    "m" => 0
    "" | "core" | "cores" => 3
    else => return none
  }

  (whole, after_point) = numeral.cut('.')
  fraction = (after_point else "").pad_end(decimals, fill: '0')
  rounded_down = try Cpu.of(try "0{whole}{fraction[..decimals]}".to_int())
  is_exact = fraction[decimals..].bytes.all(it => it == '0')
  if is_exact { rounded_down } else { Cpu.of(rounded_down + 1) }
}

expect parse_cpu(each("250m", "0.25", " 0.25 Cores ", ".25", "0.2500", "249.1m", "0.2491")) == 250
expect parse_cpu("1 core") == 1000 and parse_cpu("2.") == 2000 and parse_cpu("256") == 256_000
expect parse_cpu("0") == 0 and parse_cpu(each(".5m", "0.{"0".repeat(30)}1")) == 1
expect parse_cpu(each("", ".", "m", "lots", "-1", "1.2.3", "1,5", "1e3", "2 Mi", "4é")) is none
expect parse_cpu(each("256.0001", "256001m", "500", "9".repeat(30))) is none

test "every amount of CPU reads back exactly as it's shown" {
  for thousandths in 0..=256_000 { expect parse_cpu(words.cpu(thousandths)) == thousandths }
}
