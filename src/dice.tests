fn throws_of(seed: Str) -> List<Int> {
  var dice = Dice.new(seed)
  List.filled_by(20, _ => dice.below(1000))
}

test "a seed repeats its choices, and all of its bytes matter" {
  long = "a seed that's longer than the hash's key"
  expect throws_of(long) == throws_of(long)
  expect throws_of("{long} 1") != throws_of("{long} 2")
}

test "every order of a shuffle is about as likely" {
  var dice = Dice.new("shuffle"), seen = Map<List<Int>, Int>()
  for _ in 0..6000 {
    var items: List<Int> = [0, 1, 2]
    dice.shuffle(edit items)
    seen.increment(items)
  }

  expect seen.size == 6 and seen.all((_, times) => 900 < times < 1100)
}

test "a chance comes up as often as it says" {
  var dice = Dice.new("chance")
  expect not List.filled_by(1000, _ => dice.chance(0.0)).has(true)
  expect not List.filled_by(1000, _ => dice.chance(1.0)).has(false)
  expect 900 < List.filled_by(4000, _ => dice.chance(0.25)).count(hit => hit) < 1100
}

test "low numbers aren't favored when the range doesn't divide 2^64" {
  // Two thirds of this range is below 2^62, but three quarters of all remainders are.
  var dice = Dice.new("wide")
  expect 1900
    < List.filled_by(3000, _ => dice.below(3 << 61)).count(drawn => drawn < 1 << 62)
    < 2100
}
