// What the plan makes of each column. It's worked out once, and kept with the survey's columns.
//
// Later steps ask a column for its role, and don't search the plan for its name. A plan can name
// thousands of columns, so such a search for each row or pair of columns takes minutes.
import ./plan { Plan }
import ./table { Table }
import ./terms { exchanged_part, is_in_one_bundle, is_numeric, is_swapped, kept_part, makes_sense }

pub data Role {
  // The position of the bundle that has the column, or none if it isn't swapped.
  bundle: Int?,
  // A respondent's *traits* are their values in the identifying columns.
  is_trait: Bool,
  is_grouping: Bool,
  is_matching: Bool,
  holds_numbers: Bool,
}

// Some of the columns, picked by their roles.
pub type Selection =
  | traits
  | matching
  | fields(bundle: Int)
  // A swap divides the traits into two parts: those in its bundle, and the rest.
  | exchanged_traits(bundle: Int)
  | kept_traits(bundle: Int)

// Each column's role.
pub fn roles_in(table: Table, plan: Plan) -> List<Role> {
  proved require makes_sense(plan, table)
  claim result.size == table.columns.size
  claim every at, name in table.columns { result[at].describes(name, plan) }

  bundle_of = bundles_by_column(plan, proof_only(table))
  (traits, grouping, matching) =
    (Set.of(plan.identifying), Set.of(plan.groups), Set.of(plan.matching))
  table.columns.map(name => Role {
    bundle: bundle_of.get(name),
    is_trait: traits.has(name),
    is_grouping: grouping.has(name),
    is_matching: matching.has(name),
    holds_numbers: plan.holds_numbers(name),
  })
}

fn bundles_by_column(plan: Plan, table: ProofOnly<Table>) -> Map<Text, Int> {
  proved require makes_sense(plan, table)
  claim every name: Text { is_bundle_of(result.get(name), name, plan) }

  var bundle_of = Map<Text, Int>()
  for at, bundle in plan.bundles {
    invariant has_bundles_before(at, bundle_of, plan)

    for done, field in bundle {
      invariant has_bundles_before(at, bundle_of, plan)
      invariant every earlier in bundle[..done] { bundle_of.has(earlier.column) }

      bundle_of[field.column] = at
    }
  }

  prove every name, at in bundle_of {
    every other, bundle in plan.bundles {
      if bundle.any(field => field.column == name) { other == at }
    }
  } by {
    if other != at {
      is_in_one_bundle(name, plan.bundles, min(at, other), max(at, other))
    }
  }

  bundle_of
}

pub fn Role.is_in(self, selection: Selection) -> Bool {
  match selection {
    :traits => @is_trait
    :matching => @is_matching
    :fields(bundle) => @bundle == bundle
    :exchanged_traits(bundle) => @is_trait and @bundle == bundle
    :kept_traits(bundle) => @is_trait and @bundle != bundle
  }
}

// The role is the one that the plan gives the column of this name.
pub spec fn Role.describes(self, name: Text, plan: Plan) -> Bool {
  is_bundle_of(@bundle, name, plan)
    and (@bundle is not none) == is_swapped(name, plan)
    and @is_trait == plan.identifying.has(name)
    and @is_grouping == plan.groups.has(name)
    and @is_matching == plan.matching.has(name)
    and @holds_numbers == is_numeric(name, plan)
}

pub spec fn is_bundle_of(bundle: Int?, name: Text, plan: Plan) -> Bool {
  (if bundle is some(at) { 0 <= at < plan.bundles.size }) and every at, fields in plan.bundles {
    fields.any(field => field.column == name) == (bundle == at)
  }
}

// The map has every field of the first `end` bundles, and each of its entries is right.
spec fn has_bundles_before(end: Int, bundle_of: Map<Text, Int>, plan: Plan) -> Bool {
  (every name, at in bundle_of {
    0 <= at < plan.bundles.size and plan.bundles[at].any(field => field.column == name)
  })
    and every at, bundle in plan.bundles {
      at >= end or every field in bundle { bundle_of.has(field.column) }
    }
}

// The selected columns, in the words of the claims.
pub spec fn Selection.names(self, plan: Plan) -> [Text] {
  match self {
    :traits => plan.identifying
    :matching => plan.matching
    :fields(at) => (plan.bundles.get(at) else []).map(field => field.column)
    :exchanged_traits(at) => exchanged_part(plan.bundles.get(at) else [], plan)
    :kept_traits(at) => kept_part(plan.bundles.get(at) else [], plan)
  }
}

pub proof fn Role.selects_by_name(self, name: Text, selection: Selection, plan: Plan) {
  require @describes(name, plan)
  claim @is_in(selection) == selection.names(plan).has(name)
}
