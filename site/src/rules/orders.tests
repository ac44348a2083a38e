import ./money { Currency }
import ./parts { Item, Model, Part }
import ./samples { car, declared_by, imported, offer_of, part, taking_each }

// Each of these makes one of the van's two imports regional, at 10% more.
fn far() -> Offer { offer_of(1, "Far", "Elm", 10) }
fn sea() -> Offer { offer_of(2, "Sea", "Elm", 10) }

// Ten are built in a month. It's 60% regional, 80% with either offer, and wholly so with both.
fn van() -> Model {
  car("Van", [part("Ash", 600), imported(200), part("Sea", 200, made_in: :china)])
}

fn needing(threshold: Int) -> Conditions { Conditions { ..declared_by(["Ash", "Elm"]), threshold } }

fn entry(model: Model, offers: [Offer]) -> Entry { Entry { model, choice: taking_each(offers) } }

// A model that's at stake has a star.
fn listed(entries: [Entry], under: Conditions) -> List<Text> {
  orders_in(entries, [sea(), far()], under).map(order => {
    names = order.takers.map(it => "{it.name}{if it.is_at_stake { "*" } else { "" }}")
    "{order.offer.number} {names.join(" ")} {order.cost} {order.stake}"
  })
}

test "only an offer that's taken is listed, and its stake is on the car as it's planned" {
  expect listed([entry(van(), [])], needing(70)) == []
  expect listed([entry(van(), [sea()])], needing(70)) == ["2 Van* 2200 1020"]
}

test "nothing rides on an offer if the car qualifies without it, or fails with it" {
  expect listed([entry(van(), [sea()])], needing(each(60, 81))) == ["2 Van 2200 0"]
}

test "a car that either offer would keep is at stake under neither, or in all" {
  entries = [entry(van(), [sea(), far()])]
  expect listed(entries, needing(70)) == ["1 Van 2200 0", "2 Van 2200 0"]
  expect stake_on(entries, [far(), sea()], needing(70)) == 0
}

test "a car that needs two offers is at stake under each, but only once in all" {
  entries = [entry(van(), [far(), sea()]), entry(Model { ..van(), name: "Bus" }, [sea()])]
  expect listed(entries, needing(90)) == ["1 Van* 2200 1040", "2 Van* Bus 4400 1040"]
  expect stake_on(entries, [far(), sea()], needing(90)) == 1040
}

test "the greater stake comes before the lower number" {
  entries = [entry(van(), [far(), sea()]), entry(Model { ..van(), name: "Bus" }, [sea()])]
  expect listed(entries, needing(70)) == ["2 Van Bus* 4400 1020", "1 Van 2200 0"]
}

// Each model's parts come to €12.50.
test "orders are rounded once, and not for each model" {
  var under = declared_by([])
  under.rates[Int(Currency.euro)] = 1_250_000_000
  entries = [entry(car("Toy", [imported(1)]), [far()]), entry(car("Kit", [imported(1)]), [far()])]
  expect listed(entries, under) == ["1 Toy Kit 25 0"]
}

test "orders have each place where the new part goes, but not what the supplier already sold" {
  own = Item.part(Part {
    name: "Far part",
    supplier: "Elm",
    made_in: :poland,
    currency: :euro,
    price: 7000,
  })

  model = car("Cab", [imported(100), :assembly("Body", [imported(200), own])])
  expect listed([entry(model, [far()])], needing(70)) == ["1 Cab 3300 0"]
}
