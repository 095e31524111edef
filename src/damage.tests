import ./following { survey_after }
import ./plan { Field }
import ./promises { Swap }
import ./reading { read_survey }
import ./samples { table_of }
import ./swaps { exchange }

// The damage from swapping the towns of the first two rows.
fn damage_to(lines: [Str], numbers: [Text]) -> Damage {
  table = table_of(lines)
  town = if numbers.has("town") { Field.number("town", 9) } else { Field.category("town") }
  plan = Plan { identifying: ["town"], bundles: [[town]], groups: [], numbers }
  survey = read_survey(table, plan)
  swaps = [Swap { first: 0, second: 1, bundle: 0 }]
  released = exchange(table, plan, swaps)
  after = survey_after(survey, swaps, proof_only(plan), proof_only(table), proof_only(released))
  measure(table, survey, after, proof_only(plan), proof_only(released))
}

test "a swap misplaces two rows in a table of counts, unless they match" {
  damage = damage_to(["town,job,pet", "Ayr,vet,cat", "Rye,cook,cat", "Rye,vet,dog"], [])
  expect damage.changed_cells == [ChangedCells { column: "town", count: 2 }]
  expect damage.counts == [
    CountShift { first: "town", second: "job", rows_misplaced: 2, largest_shift: 1 },
    CountShift { first: "town", second: "pet", rows_misplaced: 0, largest_shift: 0 },
  ]
}

test "the mean that moved furthest is named" {
  [shift] = damage_to(["pay,town", "10,Rye", "40,Ayr", "20,Rye", "7,Ely", ",Ely"], ["pay"]).means
    else panic("there's one pair of columns")
  expect shift.number == "pay" and shift.category == "town" and shift.incomparable == 0
  expect shift.worst == MovedMean { value: "Ayr", before: 40.0, after: 10.0 }
  expect shift.average_shift == (2.0 * 15.0 + 30.0) / 4.0
}

test "a mean that appears or vanishes is counted apart" {
  shift = damage_to(["town,pay", "Ayr,10", "Rye,"], ["pay"]).means[0]
  expect shift.incomparable == 2 and shift.worst is none and shift.average_shift == 0.0
}

test "a correlation is right for huge and tiny numbers too" {
  unit = each("", "e307", "e-307")
  lines = ["town,pay", "4{unit},4{unit}", "8{unit},8{unit}", "12{unit},12{unit}"]
  shift = damage_to(lines.map(line => line[..]), ["town", "pay"]).correlations[0]
  expect shift.before is some(before) and (before - 1.0).abs() < 1e-12
  expect shift.after is some(after) and (after - 0.5).abs() < 1e-12
}

test "a number that never varies, or is always blank, has no correlation" {
  lines = each(["town,pay", "1,0.1", "2,0.1", "3,0.1"], ["town,pay", "1,", "2,", "3,"])
  shift = damage_to(lines, ["town", "pay"]).correlations[0]
  expect shift.before is none and shift.after is none
}

test "a mean doesn't move when its numbers only change places" {
  lines = ["town,job", "0.7,vet", "0.1,vet", "{each("0.2", "1e17", "-0.8")},vet", "0.3,vet"]
  expect damage_to(lines.map(line => line[..]), ["town"]).means[0].worst is none
  expect mean_of([0.1, 1e17, -1e17]) == mean_of([1e17, -1e17, 0.1])
}

expect mean_of([1.5e308, 1.5e308]) == 1.5e308

test "a correlation is right for numbers that are large and close together" {
  start = each(1_000_000_000, 1_700_000_000_000_000, -9_000_000_000_000_000)
  lines = ["town,pay", "{start},1", "{start + 1},2", "{start + 3},4"]
  shift = damage_to(lines.map(line => line[..]), ["town", "pay"]).correlations[0]
  expect shift.before is some(before) and (before - 1.0).abs() < 1e-12
  expect shift.after is some(after) and (after - 11.0 / 14.0).abs() < 1e-12
}

test "a shift between huge means is still a number" {
  lines = ["town,pay", "Ayr,1e308", "Rye,-1e308", "Ely,1", "Ely,1"]
  shift = damage_to(lines, ["pay"]).means[0]
  expect shift.average_shift == 1e308
}

test "the numbers at the ends of a float's range have a correlation" {
  largest = "1.7976931348623157e308"
  lines = each(["town,pay", "0,1", "5e-324,2"], ["town,pay", "-{largest},1", "{largest},2"])
  shift = damage_to(lines.map(line => line[..]), ["town", "pay"]).correlations[0]
  expect shift.before == 1.0 and shift.after == -1.0
}

test "only columns that could come apart are reported, each pair once" {
  table =
    table_of(["pet,town,region,code,age,pay", "cat,Ayr,north,A1,30,10", "dog,Rye,north,R1,31,20"])
  plan = Plan {
    identifying: ["town"],
    bundles: [[Field.category("town"), Field.category("code")], [Field.number("age", 1)]],
    groups: ["region"],
    numbers: ["pay"],
  }

  survey = read_survey(table, plan)
  damage = measure(table, survey, survey, proof_only(plan), proof_only(table))
  expect damage.changed_cells.map(changed => changed.column) == ["town", "code", "age"]
  expect damage.counts.map(shift => "{shift.first} {shift.second}") == ["pet town", "pet code"]
  expect damage.means.map(shift => "{shift.number} {shift.category}")
    == ["age pet", "age town", "pay town", "age code", "pay code"]
  expect damage.correlations.map(shift => "{shift.first} {shift.second}") == ["age pay"]
}

test "a number that every row shares has means that don't move" {
  // The swap leaves Ayr with two numbers in place of three.
  pay = each("0.1", "1.7976931348623157e308")
  lines = ["town,pay", "Ayr,{pay}", "Rye,", "Ayr,{pay}", "Ayr,{pay}"]
  shift = damage_to(lines.map(line => line[..]), ["pay"]).means[0]
  expect shift.worst is none and shift.average_shift == 0.0
}

test "a mean lies among its numbers, however often they're repeated" (drawn: List<F64>, more: u8) {
  numbers = drawn.filter(number => number.is_finite())
  if numbers.is_empty() { return }

  once = mean_of(numbers)
  repeated = mean_of(List.filled(Int(more) + 1, numbers).flat_map(same => same))
  for mean in [once, repeated] {
    expect numbers.any(number => number <= mean) and numbers.any(number => number >= mean)
  }

  // They only differ by rounding.
  expect numbers.any(
    number => (repeated - once).abs() <= 4.0 * F64.epsilon() * number.abs() + 5e-324
  )
}

expect mean_of(List.filled(53, -172925292933369.0)) == -172925292933369.0
