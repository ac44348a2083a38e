import ./content { margin_of }
import ./samples { car, declared_by, electric_car, imported, part }

// The electric car needs Ash and Birch, and owes €10,000 a month if it fails. The van needs Cedar,
// and owes €3,000.
fn fleet() -> List<Model> {
  [electric_car(), car("Van", [part("Cedar", 2700), imported(300)])]
}

fn answer(declared: [Text], picked: [Text]) -> Text {
  inquiry = Inquiry(declared_by(declared), picked)
  turned = inquiry.turned(fleet()).map(model => model.name).join(" ")
  "{inquiry.duty(fleet())} {if inquiry.is_withdrawing { "at stake" } else { "saved" }}: {turned}"
}

test "a declared supplier is withdrawn, and one that isn't is supposed to declare" {
  expect answer(["Ash", "Birch"], ["Ash"]) == "10000 at stake: Electric"
  expect answer(["Ash", "Birch"], ["Cedar"]) == "3000 saved: Van"
  expect answer([], ["Ash", "Birch", "Cedar", "Ash"]) == "13000 saved: Electric Van"
}

test "a lapsed supplier beside a declared one doesn't hide the duty at stake" {
  expect answer(["Ash", "Birch"], ["Cedar", "Ash"]) == "10000 at stake: Electric"
}

test "with nobody picked, nothing changes" { expect answer(["Ash"], []) == "0 saved: " }

test "a car that fails either way is shaken if an assembly would change sides" {
  inquiry = Inquiry(declared_by([]), ["Ash"])
  expect inquiry.shaken(fleet()) == [electric_car()] and inquiry.turned(fleet()).is_empty()
}

test "a car moves if its regional value does, even where its rounded margin doesn't" {
  under = declared_by(["Ash", "Birch", "Cedar"])
  model = car("Large", [part("Ash", 1), part("Birch", 80_000), imported(19_999)])
  inquiry = Inquiry(under, ["Ash"])
  expect margin_of(model, inquiry.supposed()) == margin_of(model, under) and inquiry.moves(model)

  // The body is still rolled up without Cedar.
  expect not Inquiry(under, ["Cedar"]).moves(electric_car())
}
