fn allows(word: Str, bytes: Int, units: Units = Units {}) -> Bool {
  (parse(word) else panic("not a size")).allows(units, bytes)
}

test "sizes are read in each notation" {
  expect parse("0") == Printed { steps: 0 }
  expect parse(each("1234567", "1,234,567", "1.234.567", "1'234'567"))
    == Printed { steps: 1_234_567 }
  expect parse(each("1.3K", "1,3K", "1.3KiB"))
    == Printed { steps: 13, steps_per_unit: 10, power: 1, base: :binary }
  expect parse("1,049kB") == Printed { steps: 1049, power: 1, base: :decimal }
  expect parse("2.25G") == Printed { steps: 225, steps_per_unit: 100, power: 3 }
  expect parse("68B") == Printed { steps: 68, power: 0 }
}

test "other words aren't sizes" {
  expect parse(each("", "K", "-1", "1.5", "1.", "1.K", "1Q", "1Kx", "1é", "12:30")) is none
  expect parse("9223372036854775808") is none
}

test "a size in bytes is exact" {
  expect allows("1234", 1234) and not allows("1234", 1233) and not allows("1234", 1235)
  expect allows("9223372036854775807", Int.max_value())
}

test "a rounded size allows less than one last digit either way" {
  expect allows("1.5K", each(1434, 1536, 1638))
  expect not allows("1.5K", each(0, 1433, 1639))
  expect allows("8.0E", Int.max_value())
}

test "an M allows both bases until the listing's is known" {
  expect allows("100M", 100_000_000) and allows("100M", 100 << 20)
  expect not allows("100M", 102_000_000)
  expect not allows("100M", 100_000_000, Units { base: :binary })
  expect not allows("100M", 100 << 20, Units { base: :decimal })
}

test "bare numbers can count blocks" {
  expect allows("4", 4000, Units { bare: 1024 }) and not allows("4", 4, Units { bare: 1024 })
  expect allows("4B", 4, Units { bare: 1024 })
}
