// The made-up assemblies that the models share, priced for a car of middling size.
import ../rules/agreement { Country }
import ../rules/parts { Item, Part }
import ./rates { months }
import ./suppliers { Supplier }

// Prices are written here in euros, and fixed in the supplier's currency at the first month's rate.
fn buy(name: Str, supplier: Supplier, euros: Int, made_in: Country? = none) -> Item {
  price = euros * 10_000_000 / months[0].quotes[Int(supplier.currency)]
  :part(Part {
    name,
    supplier: supplier.label,
    made_in: made_in else supplier.country,
    currency: supplier.currency,
    price,
  })
}

// The same item for a larger or a smaller car.
pub fn sized(item: Item, percent: Int) -> Item {
  match item {
    :part(part) => :part(Part { ..part, price: part.price * percent / 100 })
    :assembly(name, items) => :assembly(name, items.map(inner => sized(inner, percent)))
  }
}

pub fn body(panels: Supplier) -> Item {
  :assembly("Body", [
    :assembly("Shell", [
      buy("Floor and frame", :saale, 1150),
      buy("Outer panels", panels, 820),
      buy("Crash structure", :lule, 310),
    ]),
    :assembly("Lighting", [buy("Lamp units", :jizera, 390), buy("LED modules", :saebit, 210)]),
    buy("Glazing", :otava, 340),
    buy("Bumpers", :narew, 260),
  ])
}

pub fn chassis(dampers: Supplier) -> Item {
  :assembly("Chassis", [
    :assembly("Suspension", [
      buy("Subframes and arms", :penrose, 620),
      buy("Dampers", dampers, 380),
    ]),
    :assembly("Brakes", [
      buy("Discs and calipers", :harzer, 430), buy("Stability unit", :hoshida, 320),
    ]),
    :assembly("Wheels", [buy("Rims", :warta, 320), buy("Tyres", :calder, 360)]),
    buy("Steering rack", :kitano, 560),
  ])
}

pub fn interior() -> Item {
  :assembly("Interior", [
    :assembly("Seats", [
      buy("Frames and foam", :odra, 720),
      buy("Seat motors", :jinshi, 280),
      buy("Seat covers", :odra, 240, made_in: :china),
    ]),
    :assembly("Restraints", [
      buy("Airbags and belts", :dalby, 380), buy("Inflators", :kitano, 140),
    ]),
    buy("Dashboard and trim", :narew, 560),
    buy("Heating and cooling", :isar, 480),
  ])
}

pub fn electronics(screens: Int, computer: Int) -> Item {
  :assembly("Electronics", [
    :assembly("Cockpit", [
      buy("Head unit", :lindauer, 420),
      buy("Displays", :saebit, screens),
      buy("Speakers", :lindauer, 110, made_in: :china),
    ]),
    :assembly("Driver assistance", [
      buy("Control unit", :lindauer, 340),
      buy("Cameras and radar", :hoshida, 520),
      buy("Processor", :mesquite, computer),
    ]),
    buy("Wiring harness", :morava, 680),
  ])
}

pub fn engine(core: Supplier, turbo: Supplier) -> Item {
  :assembly("Engine", [
    :assembly("Long block", [
      buy("Block and head", :warta, 690),
      buy("Crank and pistons", core, 940),
    ]),
    :assembly("Air and fuel", [
      buy("Turbocharger", turbo, 460),
      buy("Injectors", :kitano, 470),
      buy("Intake", :narew, 170),
    ]),
    :assembly("Exhaust", [buy("Pipes", :saale, 210), buy("Catalyst", :mesquite, 620)]),
    buy("Radiator", :isar, 220),
  ])
}

pub fn transmission(gears: Supplier) -> Item {
  :assembly("Transmission", [
    :assembly("Gearbox", [
      buy("Gear set", gears, 760),
      buy("Casing", :warta, 240),
      buy("Clutch pack", :kitano, 620),
    ]),
    buy("Driveshafts", :sazava, 280),
  ])
}

pub fn battery(cells: Item) -> Item {
  :assembly("Battery", [
    cells,
    :assembly("Battery controls", [
      buy("Control board", :lindauer, 300), buy("Monitor chips", :mesquite, 260),
    ]),
    buy("Pack housing", :lule, 640),
    buy("Cooling plate", :isar, 280),
    buy("High-voltage cables", :morava, 240),
  ])
}

pub fn regional_cells(cathode: Supplier, anode: Int) -> Item {
  :assembly("Cells", [
    buy("Cell manufacture", :vistula, 1750),
    buy("Cathode", cathode, 1650),
    buy("Anode", :lanhai, anode),
    buy("Separator and electrolyte", :daeho, 1000),
  ])
}

pub fn imported_cells() -> Item { buy("Finished cells", :daeho, 4300) }

pub fn electric_drive(magnets: Int) -> Item {
  :assembly("Electric drive", [
    :assembly("Motor", [buy("Stator and rotor", :elbtal, 780), buy("Magnets", :jinshi, magnets)]),
    :assembly("Inverter", [buy("Power stage", :severn, 560), buy("Power chips", :mesquite, 400)]),
    buy("Reduction gear", :sazava, 330),
    buy("On-board charger", :lindauer, 420, made_in: :china),
  ])
}
