fn job(steps: Int, name: Text, edit budget: Budget) -> Text {
  budget.spend(steps)
  name
}

fn race(first: Int, second: Int, edit budget: Budget) -> Text {
  budget.either(
    10,
    (edit part) => job(first, "first", edit part),
    (edit part) => job(second, "second", edit part),
  )
}

test "whichever way is much quicker finishes, and the attempts before it are charged" {
  var budget = Budget.new(1000)
  expect race(7, 1, edit budget) == "first" and budget.steps_left == 993
  expect race(5000, 30, edit budget) == "second" and budget.steps_left == 993 - 10 - 10 - 40 - 30
}

test "two slow ways run out of steps, whatever the limit" {
  var budget = Budget.new(each(0, 1, 1000, Int.max_value() - 1))
  expect race(Int.max_value(), Int.max_value(), edit budget) fails OutOfSteps {}
}
