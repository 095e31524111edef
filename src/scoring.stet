// Counts how many rows look like each row.
import ./plan { Plan }
import ./roles { Selection }
import ./survey { Survey }
import ./table { Table }
import ./terms { are_crowds_of, crowd_by }

// Each row's score: how many rows have its identifying values.
pub fn scores_in(survey: Survey, plan: ProofOnly<Plan>, table: ProofOnly<Table>) -> List<Int> {
  proved require survey.describes(table, plan)
  claim are_crowds_of(result, table, plan)

  crowds_by(survey, :traits, plan, table)
}

// For each row, how many rows have its values in all the selected columns.
pub fn crowds_by(
  survey: Survey,
  selection: Selection,
  plan: ProofOnly<Plan>,
  table: ProofOnly<Table>,
) -> List<Int> {
  proved require survey.describes(table, plan)
  claim result.size == table.rows.size
  claim every row, cells in table.rows {
    result[row] == crowd_by(selection.names(plan), cells, table, plan)
  }

  survey.classes_by(selection, plan, table).crowds()
}
