import ./samples { car, declared_by, offer_of, part }

// It's 60% regional, and needs 70%. Oak's part is worth 10 points, and the next four 6, 5, 5 and 4.
fn van() -> Model {
  car("Van", [
    part("Ash", 600), part("Oak", 100), part("Elm", 60), part("Fir", 50), part("Yew", 50),
    part("Box", 40), part("Far", 100),
  ])
}

fn found(open: [Offer], cushion: Cushion = 0) -> List<Int> {
  cheapest(van(), open, declared_by(["Ash"]), cushion).numbers()
}

fn cure(number: Int, from: Str, premium: Int) -> Offer { offer_of(number, from, "Ash", premium) }

test "each choice is tried once, and none has two offers for a part" {
  all = choices_from([cure(1, "Oak", 0), cure(2, "Elm", 0), cure(3, "Oak", 5)])
  expect all.map(choice => choice.numbers()).sorted() == [[], [1], [1, 2], [2], [2, 3], [3]]
}

test "a model takes no offer if it has none, or if its duty is cheaper" {
  expect found([], cushion: each(0, 5)) == []
  expect found([cure(1, "Oak", 101)]) == []
  expect found([cure(1, "Oak", 99)]) == [1]
}

test "two offers that each lose money are taken if they pay together" {
  (fir, yew) = (cure(1, "Fir", 10), cure(2, "Yew", 10))
  expect found([fir]) == [] and found([yew]) == []
  expect found([fir, yew]) == [1, 2]
}

test "on a tie, fewer offers win, and then lower numbers" {
  expect found([cure(1, "Oak", 100)]) == []
  expect found([cure(1, "Fir", 0), cure(2, "Yew", 0), cure(3, "Oak", 0)]) == [3]
  expect found([cure(2, "Oak", 0), cure(1, "Oak", 0)]) == [1]

  // Offers 1 and 8 cost as much as 2 and 4, and any other cure costs more.
  expect found([cure(2, "Fir", 6), cure(4, "Yew", 6), cure(8, "Elm", 10), cure(1, "Box", 0)])
    == [1, 8]
}

test "a cushion allows a margin that just reaches it, and rules out a cheaper one that doesn't" {
  open = [cure(1, "Oak", 0), cure(2, "Box", 0), cure(3, "Fir", 50)]
  expect found(open) == [1]
  expect found(open, cushion: 4) == [1, 2]
  expect found(open, cushion: 5) == [1, 3]
}

test "if no choice reaches the cushion, the cheapest is taken, and not the nearest" {
  expect found([cure(1, "Oak", 0), cure(2, "Box", 10)], cushion: 5) == [1]
}
