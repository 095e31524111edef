// A row's score is the number of rows that have its identifying values.
import recordswap { Field, Plan, crowds }
import /src/samples { table_of }
import ./helpers { town_plan }

test "a row's crowd is the rows that share all its identifying values" {
  table = table_of(["town,job,pet", "Ayr,vet,cat", "Ayr,vet,dog", "Ayr,cook,cat", "Rye,vet,cat"])
  expect crowds(table, town_plan(["town", "job"])) == [2, 2, 1, 1]
  expect crowds(table, town_plan(["town"])) == [3, 3, 3, 1]
  expect crowds(table, Plan { ..town_plan(["town"]), groups: ["pet"] }) == [3, 3, 3, 1]
}

test "cells that join to the same text are different combinations" {
  expect crowds(table_of(["town,job", "ab,c", "a,bc"]), town_plan(["town", "job"])) == [1, 1]
}

test "numbers are compared by value, and categories by spelling" {
  table = table_of(["town,age", "a,30", "a, 30.0", "a,3e1", "a,0", "a,-0", "a,", "a, "])
  expect crowds(table, Plan { ..town_plan(["age"]), numbers: ["age"] }) == [3, 3, 3, 2, 2, 2, 2]
  expect crowds(table, town_plan(["age"])) == [1, 1, 1, 1, 1, 1, 1]
}

test "a column of numbers refuses anything else" {
  table = table_of(["town,age", "a,30", "a,{each("NA", "nan", "inf", "1e999", "3 0")}"])
  plan = each(
    Plan { ..town_plan(["town"]), numbers: ["age"] },
    Plan { ..town_plan(["town"]), bundles: [[Field.number("age", 1)]] },
  )

  expect crowds(table, plan) fails :not_a_number(1, "age")
}
