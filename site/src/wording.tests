// The plain calculation's figures are worded by this code too, so its answers are written out here.

test "every month has its name" {
  year = YearMonth { year: 2026, month: 1 }.through(YearMonth { year: 2026, month: 12 })
  expect year.map(month => month_name(month).replace(" 2026", "")).join(" ")
    == "January February March April May June July August September October November December"
  expect short_month(year[8]) == "Sep 2026"
}

test percent {
  0      => "0.00%"
  5      => "0.05%"
  7499   => "74.99%"
  10_000 => "100.00%"
}

test signed {
  -20 => "−20"
  0   => "0"
  1   => "+1"
}

test euros {
  -14_400    => "−€14,400"
  0          => "€0"
  14_797_150 => "€14,797,150"
}

test "a short sum is the nearest thousand, or the nearest tenth of a million" (amount: u32) {
  text = short_euros(amount).replace("€", "")
  if text.strip_suffix("m") is some(millions) {
    tenths = millions.replace(".", "").to_int() else panic("it's a number")
    expect -50_000 < tenths * 100_000 - Int(amount) <= 50_000
  } else if text.strip_suffix("k") is some(thousands) {
    expect -500 < (thousands.to_int() else panic("it's a number")) * 1000 - Int(amount) <= 500
  } else {
    expect text == "{amount}"
  }
}

expect in_a_list(["Wren"]) == "Wren" and in_a_list(["Wren", "Dunlin"]) == "Wren and Dunlin"
expect in_a_list(["Wren", "Dunlin", "Plover"]) == "Wren, Dunlin and Plover"
