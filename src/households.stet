// Lines up the members of each household, so that two households can be compared and paired off.
import ./classes { Classes }
import ./plan { Plan }
import ./survey { Survey }
import ./swaps { Swap }

// Households are numbered in the order of their first rows.
pub data Households {
  // Each household's rows. Those that agree in the matching columns are of one *kind*, and the rows
  // are in order of kind, and then of position. So in two households of one make-up, the members at
  // each place in these lists go together.
  members: List<List<Int>>,
  // A class for each household, which it shares with those of the same group and make-up.
  peers: Classes,
}

pub fn Households.of(survey: Survey, plan: Plan) -> Households {
  kinds = survey.classes_by(plan.matching).of_row
  members = line_up(survey.households, kinds)
  peers = Classes.by_key(members.size, household => {
    rows = members[household]
    (survey.groups.of_row[rows[0]], rows.map(row => kinds[row]))
  })

  Households { members, peers }
}

fn line_up(households: Classes, kinds: [Int]) -> List<List<Int>> {
  var members = List.filled(households.count, List<Int>())
  for row, household in households.of_row { members[household].push(row) }
  for edit rows in members { rows.sort_by_int(row => kinds[row]) }

  members
}

// Each household's score, which is its rarest member's.
pub fn Households.scores(self, crowds: [Int]) -> List<Int> {
  @members.map(rows => crowds[rows.min_by(row => crowds[row]) else panic("no household is empty")])
}

// Each household's value, given each row's in something that all its members share.
pub fn Households.shared(self, values: [Int]) -> List<Int> { @members.map(rows => values[rows[0]]) }

// Turns swaps of households into swaps of their members.
pub fn Households.pair_off(self, pairs: [Swap]) -> List<Swap> {
  var swaps = List<Swap>()
  for pair in pairs {
    for place, first in @members[pair.first] {
      swaps.push(Swap { first, second: @members[pair.second][place], bundle: pair.bundle })
    }
  }

  swaps
}
