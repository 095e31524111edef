// Which rows suit each other, and who chooses first.
import recordswap { Field, Plan, RankLimit, Table, protect }
import /src/samples { table_of }
import ./helpers { risks_in, town_plan }

fn age_plan(rank_limit: RankLimit) -> Plan {
  Plan { identifying: ["age"], bundles: [[Field.number("age", rank_limit)]], groups: [] }
}

// The partners that a row gets over many seeds, in order. It's -1 for going without.
fn partners_of(row: Int, table: Table, plan: Plan) -> List<Int> {
  partners = List.filled_by(100, seed => {
    swap = protect(table, plan, "{seed}").swaps
        .first_where(each_swap => each_swap.first == row or each_swap.second == row)
      else return -1
    swap.first + swap.second - row
  })

  Set.of(partners).keys().sorted()
}

test "a number goes to any row within the rank limit, and no further" {
  table = table_of(["age", "9", "9", "20", "20", "30", "100", "100", "200", "200", "", ""])
  expect partners_of(4, table, Plan { ..age_plan(1), min_crowd: 2 }) == [2, 3, 5, 6]
  unlimited = Plan { ..age_plan(Int.max_value()), min_crowd: 2 }
  expect partners_of(4, table, unlimited) == [0, 1, 2, 3, 5, 6, 7, 8]
}

test "a blank isn't given a number, and is listed" {
  table = table_of(["age", "1", "1", "1", ""])
  expect risks_in(protect(table, age_plan(Int.max_value()), "seed")) == [(3, :no_partner)]
}

test "a code that the plan doesn't name is a number like any other" {
  table = table_of(["age", "-9", "18", "18", "18", "19", "19", "19", "", "", ""])
  expect partners_of(0, table, age_plan(1)) == [1, 2, 3]
}

test "a partner has to change an identifying value, if the bundle has one" {
  table = table_of([
    "town,code,job", "Ayr,A1,vet", "Ayr,A2,cook", "Ayr,A3,cook", "Rye,R1,vet", "Rye,R1,vet",
  ])
  plan = Plan {
    identifying: ["town", "job"],
    bundles: [[Field.category("code"), Field.category("town")]],
    groups: [],
    min_crowd: 2,
  }

  expect partners_of(0, table, plan) == [3, 4]
}

test "the rarest row gets the only partner" {
  table = table_of([
    "region,town,job", "north,Ayr,vet", "north,Ayr,vet", "north,Ayr,cook", "north,Rye,vet",
    "south,Rye,vet", "south,Rye,vet",
  ])
  expect partners_of(2, table, Plan { ..town_plan(["town", "job"]), groups: ["region"] }) == [3]
}

test "a bundle with no identifying column is a risky row's last resort" (seed: u8) {
  plan = Plan {
    ..town_plan(["town", "job"]),
    bundles: [[Field.category("pet")], [Field.category("town")]],
  }

  two_towns = table_of(["town,job,pet", "Ayr,vet,cat", "Rye,cook,dog"])
  expect protect(two_towns, plan, [seed]).swaps.map(swap => swap.bundle) == [1]
  one_town = table_of(["town,job,pet", "Ayr,vet,cat", "Ayr,cook,dog"])
  expect protect(one_town, plan, [seed]).swaps.map(swap => swap.bundle) == [0]
}

test "a last resort doesn't use up a row that could change an identifying value" {
  // The blank has no partner for its age, and could swap pets with either of the others.
  table = table_of(["age,pet", ",cat", "30,dog", "31,eel"])
  plan = Plan {
    identifying: ["age"],
    bundles: [[Field.number("age", 1)], [Field.category("pet")]],
    groups: [],
  }

  expect protect(table, plan, "{each(0..30)}").swaps.map(swap => swap.bundle) == [0]
}

// Row 0 is the rarest, but has no age, so it can only trade its pay.
fn blank_age_and(others: [Str]) -> Table {
  table_of(["town,age,pay", "Oban,,100", "Wick,30,200", "Wick,30,200"] + others)
}

fn town_and_age_or_pay() -> Plan {
  Plan {
    identifying: ["town"],
    bundles: [[Field.category("town"), Field.number("age", 1)], [Field.number("pay", 1)]],
    groups: [],
  }
}

test "all the risky rows try the identifying bundles before the rarest tries another" (seed: u32) {
  outcome = protect(blank_age_and(["Uig,31,300", "Uig,31,300"]), town_and_age_or_pay(), "{seed}")
  expect outcome.crowds == [1, 2, 2, 2, 2]
  expect outcome.table == table_of([
    "town,age,pay", "Oban,,100", "Uig,31,200", "Uig,31,200", "Wick,30,300", "Wick,30,300",
  ])
  expect risks_in(outcome) == [
    (0, :no_partner),
    (1, :traits_moved),
    (2, :traits_moved),
    (3, :traits_moved),
    (4, :traits_moved),
  ]
}

test "the rarest row trades another bundle if the identifying ones leave it a partner" (seed: u32) {
  table = blank_age_and(["Wick,31,300", "Wick,31,300", "Wick,31,300"])
  outcome = protect(table, town_and_age_or_pay(), "{seed}")
  expect outcome.swaps is [swap] and swap.first == 0 and 1 <= swap.second <= 2 and swap.bundle == 1
  expect risks_in(outcome) == [(0, :traits_kept)]
}

test "the extra rate swaps common rows too, once the risky ones have chosen" {
  var table = table_of(["town", "Uig"])
  for row in 0..2000 { table.rows.push(["town {row % 20}"]) }
  plan = town_plan(["town"])
  expect protect(table, plan, "seed").swaps.size == 1

  // A tenth of the rows are picked, but about a tenth of those have been taken as partners by then.
  swaps = protect(table, Plan { ..plan, extra_rate: 0.1 }, "seed").swaps
  expect swaps[0].first == 0 and 140 < swaps.size < 220
}
