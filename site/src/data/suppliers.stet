// Made-up suppliers, and the declarations that they have filed.
import time { YearMonth }
import ../rules/agreement { Country }
import ../rules/declarations { Declaration }
import ../rules/money { Currency }

pub table Supplier | label: Str            | country: Country | currency: Currency {
  rheinfeld        | "Rheinfeld Engines"   | :germany         | :euro
  lindauer         | "Lindauer Electronic" | :germany         | :euro
  saale            | "Saale Steel"         | :germany         | :euro
  harzer           | "Harzer Brakes"       | :germany         | :euro
  elbtal           | "Elbtal Drives"       | :germany         | :euro
  isar             | "Isar Thermal"        | :germany         | :euro
  vistula          | "Vistula Cells"       | :poland          | :zloty
  odra             | "Odra Seating"        | :poland          | :zloty
  warta            | "Warta Castings"      | :poland          | :zloty
  narew            | "Narew Plastics"      | :poland          | :zloty
  morava           | "Morava Harness"      | :czechia         | :koruna
  sazava           | "Sázava Gears"        | :czechia         | :koruna
  jizera           | "Jizera Lighting"     | :czechia         | :koruna
  otava            | "Otava Glass"         | :czechia         | :koruna
  kalix            | "Kalix Cathode"       | :sweden          | :krona
  dalby            | "Dalby Safety"        | :sweden          | :krona
  lule             | "Lule Aluminium"      | :sweden          | :krona
  penrose          | "Penrose Chassis"     | :britain         | :pound
  calder           | "Calder Tyres"        | :britain         | :pound
  severn           | "Severn Power"        | :britain         | :dollar
  lanhai           | "Lanhai Materials"    | :china           | :yuan
  jinshi           | "Jinshi Magnets"      | :china           | :yuan
  kitano           | "Kitano Precision"    | :japan           | :yen
  hoshida          | "Hoshida Sensors"     | :japan           | :yen
  daeho            | "Daeho Energy"        | :korea           | :won
  saebit           | "Saebit Displays"     | :korea           | :won
  mesquite         | "Mesquite Silicon"    | :usa             | :dollar
}

pub fn supplier_named(name: Str) -> Supplier {
  Supplier.all.first_where(supplier => supplier.label == name)
    else panic("every part's supplier is in the table")
}

pub fn is_abroad(name: Str) -> Bool { not supplier_named(name).country.is_in_region }

pub const regional_suppliers: List<Text> =
  Supplier.all.map(supplier => Text(supplier.label)).filter(name => not is_abroad(name))

// Calder Tyres has never filed one, and the suppliers outside the region can't.
pub const filings: List<Declaration> = [
  filed(:rheinfeld, "2025-01", "2027-12"),
  filed(:lindauer, "2025-01", "2027-06"),
  filed(:saale, "2025-01", "2027-12"),
  filed(:harzer, "2025-01", "2027-09"),
  filed(:elbtal, "2025-01", "2027-12"),
  filed(:isar, "2025-01", "2027-06"),
  filed(:vistula, "2025-01", "2026-01"),
  filed(:vistula, "2026-02", "2027-01"),
  filed(:odra, "2025-01", "2026-02"),
  filed(:odra, "2026-05", "2027-04"),
  filed(:warta, "2025-01", "2027-12"),
  filed(:narew, "2025-01", "2027-08"),
  filed(:morava, "2025-01", "2026-09"),
  filed(:sazava, "2025-01", "2026-12"),
  filed(:jizera, "2025-01", "2027-02"),
  filed(:otava, "2025-01", "2027-10"),
  filed(:kalix, "2025-05", "2027-04"),
  filed(:dalby, "2025-01", "2027-12"),
  filed(:lule, "2025-01", "2027-12"),
  filed(:penrose, "2025-01", "2027-07"),
  filed(:severn, "2025-01", "2025-09"),
  filed(:severn, "2025-11", "2027-10"),
]

fn filed(supplier: Supplier, first: Str, last: Str) -> Declaration {
  Declaration {
    supplier: supplier.label,
    first: YearMonth.parse(first) else panic("that's a month"),
    last: YearMonth.parse(last) else panic("that's a month"),
  }
}
