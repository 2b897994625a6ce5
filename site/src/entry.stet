// Reads what's typed into the fields.
import ./settings { Memory, mib_per_gib }
import ./words

pub table Measure | step: Int {
  count           | 1
  memory          | 256
}

// The numbers that a field accepts.
pub data Scale { measure: Measure, low: Int, high: Int }

fn Scale.checked(self, number: Int) -> Int? {
  if @low <= number <= @high { number } else { none }
}

pub fn Scale.parse(self, text: Str) -> Int? {
  match @measure {
    :count => @checked(try text.trim().to_int())
    :memory => @checked(try parse_memory(text))
  }
}

pub fn Scale.text(self, number: Int) -> Text {
  if @measure == :count { "{number}" } else { words.memory(number) }
}

pub fn Scale.advice(self) -> Text {
  what = if @measure == :count { "a whole number" } else { "an amount in MiB or GiB," }
  "{what} from {@text(@low)} to {@text(@high)}"
}

// These go to the next round number, if that's in range.
pub fn Scale.below(self, number: Int) -> Int? {
  @checked((number - 1).floor_div(@measure.step) * @measure.step)
}

pub fn Scale.above(self, number: Int) -> Int? {
  @checked((number / @measure.step + 1) * @measure.step)
}

// Nobody means 4 MiB by "4", or 512 GiB by "512", so a bare number under this is in GiB.
const least_bare_mib = 64.0

// Reads an amount such as "512Mi" or "1.5 GiB", and rounds it up to a whole MiB.
fn parse_memory(text: Str) -> Memory? {
  lowered = text.trim().lower_ascii()
  unit_start = lowered.bytes.find_where(it => not it.is_digit() and it != '.') else lowered.size
  number = try lowered[..unit_start].to_float()
  scale = match lowered[unit_start..].trim() {
    "mi" | "mib" => 1
    "gi" | "gib" => mib_per_gib
    "" => if number < least_bare_mib { mib_per_gib } else { 1 }
    else => return none
  }

  Memory.of(try (number * F64(scale)).ceil().to_int())
}

expect parse_memory("512Mi") == 512 and parse_memory(" 1.5 GiB ") == 1536
expect parse_memory("4") == 4096 and parse_memory("64") == 64 and parse_memory("0.1gi") == 103
expect parse_memory(each("", "lots", "-1", "1,5 GiB", "2 GB", "1025 GiB", "1e3", "4é")) is none
