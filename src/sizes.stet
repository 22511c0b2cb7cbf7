// Sizes as a listing prints them, such as 1234, 1,234 or 1.3K, and the real sizes that each allows.

pub type Power = Int where 0 <= it <= 6
pub type Unit = Int where 1 <= it <= 1 << 60
type Count = Int where it >= 0
type Fraction = Int where 1 <= it <= 100

// What K, M and G are powers of.
pub table Base | factor: Int {
  binary       | 1024
  decimal      | 1000
}

// A number of `steps`, of which `steps_per_unit` make a unit. So 1.3K is 13 steps of a tenth of a
// K.
pub data Printed {
  steps: Count,
  steps_per_unit: Fraction = 1,
  power: Power? = none,  // 0 for B, 1 for K and so on, or none for a bare number
  base: Base? = none,    // set if the suffix is only ever used with one base
}

// How a whole listing counts.
pub data Units {
  bare: Unit = 1,                // the bytes in one unit of a number that has no suffix
  base: Base? = none,            // none if it could be either
  possible_block: Unit? = none,  // what `bare` may really be, though too few files show it
}

const number_bytes = ascii_set("0123456789.,'")
const separators = ascii_set(".,'")

pub fn parse(word: Str) -> Printed? {
  if not (try word.get(0)).is_digit() { return none }
  suffix = word.trim_start_chars(number_bytes)
  groups = word.first_bytes(word.size - suffix.size).split_in(separators)
  last = try groups.last()
  has_decimals = groups.size == 2 and 1 <= last.size <= 2 and not suffix.is_empty()
  if not has_decimals and groups[1..].any(group => group.size != 3) { return none }

  steps = try Count.of(try groups.join("").to_int())
  steps_per_unit = if not has_decimals { 1 } else if last.size == 1 { 10 } else { 100 }
  if suffix.is_empty() { return Printed { steps } }
  if suffix == "B" { return Printed { steps, steps_per_unit, power: 0 } }

  power = try Power.of(1 + (try "kmgtpe".bytes.find(suffix[0].lower_ascii())))
  Printed { steps, steps_per_unit, power, base: try base_of(suffix) }
}

// Returns none if this isn't a suffix, and some(none) if it has been used with both bases. A small
// k is one of those: it means 1,000 with --si, but meant 1,024 in ls -h before 2002.
fn base_of(suffix: Str) -> Base?? {
  if suffix == "K" { return some(some(:binary)) }
  if suffix == "kB" { return some(some(:decimal)) }
  match try suffix.slice(1, suffix.size) {
    "i" | "iB" => some(some(:binary))
    "" | "B" => some(none)
    else => none
  }
}

table unit_of(base: Base, power: Power) -> Unit {
  _        | 0 => 1
  :binary  | 1 => 1 << 10
  :binary  | 2 => 1 << 20
  :binary  | 3 => 1 << 30
  :binary  | 4 => 1 << 40
  :binary  | 5 => 1 << 50
  :binary  | _ => 1 << 60
  :decimal | 1 => 1_000
  :decimal | 2 => 1_000_000
  :decimal | 3 => 1_000_000_000
  :decimal | 4 => 1_000_000_000_000
  :decimal | 5 => 1_000_000_000_000_000
  :decimal | _ => 1_000_000_000_000_000_000
}

claim every base: Base { unit_of(base, 0) == 1 }

claim every base: Base {
  every power: Power {
    if power > 0 {
      unit_of(base, power) == base.factor * unit_of(base, power - 1)
    }
  }
}

spec fn is_within_a_step(size: Printed, unit: Int, bytes: Int) -> Bool {
  (size.steps - 1) * unit < bytes * size.steps_per_unit < (size.steps + 1) * unit
}

// True if the difference is smaller than the precision, in a unit that the listing may have used.
pub spec fn is_within_precision(size: Printed, units: Units, bytes: Int) -> Bool {
  power = size.power else return is_within_a_step(size, units.bare, bytes)
  known = size.base else units.base
  (known != :decimal and is_within_a_step(size, unit_of(:binary, power), bytes))
    or (known != :binary and is_within_a_step(size, unit_of(:decimal, power), bytes))
}

pub spec fn fits_possible_block(size: Printed, units: Units, bytes: Int) -> Bool {
  size.steps != 0 and units.possible_block is some(block) and is_within_a_step(size, block, bytes)
}

// Returns true if `bytes` is less than one step from the printed size. GNU rounds up, BSD to the
// nearest and some others down, and this range covers them all.
fn Printed.allows_in(self, unit: Unit, bytes: Int) -> Bool {
  claim result == is_within_a_step(self, unit, bytes)

  // However the size was rounded, a file that's still the same is allowed.
  claim if @steps == (bytes * @steps_per_unit).floor_div(unit) { result }
  claim if @steps == (bytes * @steps_per_unit).ceil_div(unit) { result }

  gap = i128(bytes) * i128(@steps_per_unit) - i128(@steps) * i128(unit)
  -i128(unit) < gap < i128(unit)
}

// Returns true if a file of this many bytes could have been listed with this size.
pub fn Printed.allows(self, units: Units, bytes: Int) -> Bool {
  claim result == is_within_precision(self, units, bytes)

  power = @power else return @allows_in(units.bare, bytes)
  match @base else units.base {
    some(base) => @allows_in(unit_of(base, power), bytes)
    none =>
      @allows_in(unit_of(:binary, power), bytes) or @allows_in(unit_of(:decimal, power), bytes)
  }
}

// Returns true if a file of this many bytes, or of fewer, couldn't have been listed with this size.
pub fn Printed.is_above(self, units: Units, bytes: Int) -> Bool {
  claim if result and @steps > 0 { not is_within_precision(self, units, bytes) }

  i128(bytes) * i128(@steps_per_unit) <= i128(@steps - 1) * i128(@unit(units, :decimal))
}

// The same for a file of this many bytes or more.
pub fn Printed.is_below(self, units: Units, bytes: Int) -> Bool {
  claim if result { not is_within_precision(self, units, bytes) }

  i128(bytes) * i128(@steps_per_unit) >= (i128(@steps) + 1) * i128(@unit(units, :binary))
}

fn Printed.unit(self, units: Units, if_unknown: Base) -> Unit {
  power = @power else return units.bare
  unit_of(@base else units.base else if_unknown, power)
}

// Returns true if the size would fit if the listing counted its possible block. A file that was
// listed as 0 was empty, whatever the unit.
pub fn Printed.may_count_blocks(self, units: Units, bytes: Int) -> Bool {
  claim result == fits_possible_block(self, units, bytes)

  @steps > 0 and units.possible_block is some(block) and @allows_in(block, bytes)
}
