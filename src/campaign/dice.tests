// Returns the totals that come up in many rolls.
fn totals(text: Str) -> List<Int> {
  dice = parse(text) else panic("{text} should be dice")
  var rng = random.new(1), seen = Set<Int>()
  for _ in 0..500 { seen.add(dice.roll(edit rng)) }
  expect seen.keys().min() == dice.lowest()
  seen.keys().sorted()
}

test "dice give every total that they should, and no other" {
  expect totals("3") == [3]
  expect totals("d4") == [1, 2, 3, 4]
  expect totals("2d3+10") == [12, 13, 14, 15, 16]
  expect totals("1d4-2") == [0, 1, 2]
}

test "what isn't dice is refused" {
  expect parse(each("", "d", "2d", "2d0", "-1", "2d6+", "2d6+-1", "d6-1+1", "1d1000001")) is none
}
