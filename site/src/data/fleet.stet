// The made-up models of Tessel Motors.
import ../rules/parts { Item, Model }
import ./catalog {
  battery, body, chassis, electric_drive, electronics, engine, imported_cells, interior,
  regional_cells, sized, transmission,
}
import ./suppliers { Supplier }

// What all the models of a family have in common, whatever drives them.
const wren = platform(75, body(:saale), chassis(:penrose), electronics(180, 120))
const dunlin = platform(90, body(:saale), chassis(:kitano), electronics(240, 200))
const plover = platform(100, body(:saale), chassis(:penrose), electronics(420, 320))
const avocet = platform(115, body(:lule), chassis(:kitano), electronics(520, 480))
const curlew = platform(130, body(:lule), chassis(:penrose), electronics(700, 760))
const merlin = platform(120, body(:lule), chassis(:kitano), electronics(460, 900))
const heron = platform(110, body(:saale), chassis(:penrose), electronics(150, 100))

const own = engine(:rheinfeld, :rheinfeld)
const turbo = engine(:rheinfeld, :kitano)
const bought = engine(:kitano, :rheinfeld)
const cells = regional_cells(:kalix, 1050)
const dense_cells = regional_cells(:kalix, 1150)

pub const models: List<Model> = [
  model("Wren", 3200, wren + petrol(70, own, :sazava)),
  model("Wren Electric", 1900, wren + electric(60, 420, cells)),
  model("Dunlin", 2800, dunlin + petrol(90, own, :sazava)),
  model(
    "Dunlin Hybrid",
    2100,
    dunlin + petrol(85, own, :sazava) + electric(30, 420, imported_cells()),
  ),
  model("Dunlin Electric", 1500, dunlin + electric(80, 420, regional_cells(:lanhai, 900))),
  model("Plover", 2400, plover + petrol(100, own, :kitano)),
  model(
    "Plover Hybrid",
    1700,
    plover + petrol(100, own, :sazava) + electric(35, 420, imported_cells()),
  ),
  model("Plover Electric", 2200, plover + electric(100, 460, dense_cells)),
  model("Avocet", 1300, avocet + petrol(125, own, :sazava)),
  model("Avocet Hybrid", 1100, avocet + petrol(110, turbo, :sazava) + electric(45, 420, cells)),
  model("Avocet Electric", 1400, avocet + electric(125, 560, regional_cells(:kalix, 1250))),
  model("Curlew", 700, curlew + petrol(160, own, :kitano)),
  model("Curlew Electric", 900, curlew + electric(160, 560, dense_cells)),
  model("Merlin", 350, merlin + petrol(160, bought, :sazava)),
  model("Merlin Electric", 450, merlin + electric(140, 900, dense_cells)),
  model("Heron Van", 2600, heron + petrol(110, turbo, :sazava)),
  model("Heron Electric", 800, heron + electric(90, 420, imported_cells())),
]

fn model(name: Str, cars_a_month: u16, components: List<Item>) -> Model {
  Model { name, cars_a_month, components }
}

fn platform(percent: Int, shell: Item, frame: Item, circuits: Item) -> List<Item> {
  [shell, frame, interior(), circuits].map(item => sized(item, percent))
}

fn petrol(percent: Int, motor: Item, gears: Supplier) -> List<Item> {
  [sized(motor, percent), sized(transmission(gears), percent)]
}

fn electric(percent: Int, magnets: Int, pack: Item) -> List<Item> {
  [sized(battery(pack), percent), sized(electric_drive(magnets), percent)]
}
