import ./plan { Field }
import ./samples { table_of }

test "a column is selected by each role that the plan gives it" {
  table = table_of(["region,town,code,job,age,pay"])
  plan = Plan {
    identifying: ["job", "town", "age", "region", "town"],
    bundles: [[Field.category("code"), Field.category("town")], [Field.number("age", 1)]],
    groups: ["region"],
    numbers: ["pay"],
    matching: ["pay", "region"],
  }

  expect names_where(table, plan, role => role.is_grouping) == "region"
  expect names_where(table, plan, role => role.holds_numbers) == "age pay"
  (selection, names) = each(
    (Selection.traits, "region town job age"),
    (Selection.matching, "region pay"),
    (Selection.fields(0), "town code"),
    (Selection.exchanged_traits(0), "town"),
    (Selection.kept_traits(0), "region job age"),
    (Selection.kept_traits(1), "region town job"),
  )

  expect names_where(table, plan, role => role.is_in(selection)) == names
}

fn names_where(table: Table, plan: Plan, is_picked: fn(Role) -> Bool) -> Text {
  var names = List<Text>()
  for at, role in roles_in(table, plan) {
    if is_picked(role) { names.push(table.columns[at]) }
  }

  names.join(" ")
}
