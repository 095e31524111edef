// Turns the conditions on a suitable partner into axes that a pool can search.
import ./axes { Axis, are_matched }
import ./classes { Classes }
import ./households { Households }
import ./plan { Field, Plan }
import ./ranks { ranks_of }
import ./roles { Selection }
import ./survey { Survey }
import ./table { Table }
import ./terms { are_near, are_suited, counts_as_change }

// What makes a partner suitable for the bundle at this position in the plan.
pub fn axes_for(
  bundle: Int,
  survey: Survey,
  households: Households,
  plan: Plan,
  table: ProofOnly<Table>,
) -> List<Axis> {
  proved require survey.describes(table, plan), households.describes(table, plan)
  proved require 0 <= bundle < plan.bundles.size
  claim are_demands_of(result, plan.bundles[bundle], households, table, plan)

  // A swap of equal values would protect nobody. If the bundle has identifying columns, one of
  // those has to change.
  fields = plan.bundles[bundle]
  traits = Selection.exchanged_traits(bundle)
  to_change = if survey.has_any(traits) { traits } else { :fields(bundle) }
  prove every name: Text {
    to_change.names(plan).has(name) == counts_as_change(name, fields, plan)
  }

  changing = households.shared(survey.classes_by(to_change, proof_only(plan), table).of_row)

  // Everything that partners have to share is one axis, so that a tree splits on it first.
  (alike, numbers) = rank_demands(fields, survey, households, proof_only(plan), table)
  var axes: List<Axis> = [
    Axis { values: alike.of_row, demand: :within(0) },
    Axis { values: changing, demand: :different },
  ]

  axes.append(numbers)
  axes
}

// An axis for each of the fields that has a rank limit. A missing answer is near no number, so it
// only pairs with another. The classes that come first are of peers who miss the same answers.
fn rank_demands(
  fields: [Field],
  survey: Survey,
  households: Households,
  plan: ProofOnly<Plan>,
  table: ProofOnly<Table>,
) -> (Classes, List<Axis>) {
  proved require survey.describes(table, plan), households.describes(table, plan)
  claim are_rank_demands_of(result.0, result.1, fields, households, table, plan)

  var alike = households.peers, axes = List<Axis>()
  for done, field in fields {
    invariant are_rank_demands_of(alike, axes, fields[..done], households, table, plan)

    limit = field.rank_limit else continue
    ranks = ranks_of(survey, field.column, plan, table)
    alike = alike.split_by(households.shared(ranks.map(rank => Int(rank is none))))
    axes.push(Axis {
      values: households.shared(ranks.map(rank => rank else 0)),
      demand: :within(limit),
    })
  }

  (alike, axes)
}

// Two households match on these axes exactly if they suit each other for the bundle.
pub spec fn are_demands_of(
  axes: [Axis],
  bundle: [Field],
  households: Households,
  table: Table,
  plan: Plan,
) -> Bool {
  (every axis in axes { axis.values.size == households.members.size })
    and every own in 0..households.members.size {
      every other in 0..households.members.size {
        are_matched(own, other, axes)
          == are_suited(households.head(own), households.head(other), bundle, table, plan)
      }
    }
}

// Two households are alike and match on these axes exactly if they're peers, and near in each
// field.
spec fn are_rank_demands_of(
  alike: Classes,
  axes: [Axis],
  fields: [Field],
  households: Households,
  table: Table,
  plan: Plan,
) -> Bool {
  alike.of_row.size == households.members.size
    and (every axis in axes { axis.values.size == households.members.size })
    and every own in 0..households.members.size {
      every other in 0..households.members.size {
        table.rows.get(households.head(own)) is some(a)
          and table.rows.get(households.head(other)) is some(b)
          and (alike.has_together(own, other) and are_matched(own, other, axes))
            == (households.peers.has_together(own, other)
              and every field in fields { are_near(a, b, field, table, plan) })
      }
    }
}
