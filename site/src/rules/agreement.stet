// The terms of the Northern Arc Agreement, which is invented.

pub type Percent = Int where 1 <= it <= 100

// A car is free of duty if at least this share of its value is regional.
pub const car_threshold: Percent = 75

// An assembly counts as wholly regional if at least this share of its value is.
pub const assembly_threshold: Percent = 60

// A car that doesn't qualify pays this share of its value.
pub const duty_percent: Percent = 10

pub table Country | label: Str      | is_in_region: Bool {
  germany         | "Germany"       | true
  poland          | "Poland"        | true
  czechia         | "Czechia"       | true
  sweden          | "Sweden"        | true
  britain         | "Britain"       | true
  china           | "China"         | false
  japan           | "Japan"         | false
  korea           | "South Korea"   | false
  usa             | "United States" | false
}
