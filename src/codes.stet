// Recognizes the cells that hold a code for a missing answer.
import decimal { Unbounded }
import ./plan { Plan }
import ./survey { least_long_number }
import ./terms { is_coded }

// One of a column's codes, without the spaces around it. It's parsed once, and not for each cell.
pub type Code { spelling: Text, number: F64? }

// The column's codes, from every entry of the plan that names it.
pub fn codes_for(column: Text, plan: Plan) -> List<Code> {
  claim every cell: Text {
    result.any(code => code.matches(cell.trim(), cell.trim().to_float()))
      == is_coded(cell, column, plan)
  }

  plan.missing
    .filter(entry => entry.column == column)
    .flat_map(entry => entry.codes)
    .map(code => Code { spelling: code.trim(), number: code.trim().to_float() })
}

// Whether a cell is this code, given its trimmed spelling and the number that it spells, if any.
pub fn Code.matches(self, spelling: Str, number: F64?) -> Bool {
  value = @number else return spelling == @spelling
  if number != value { return false }

  // Many long numbers round to one float, and only one of them is the code.
  value.abs() < least_long_number or Unbounded.read(spelling) == Unbounded.read(@spelling)
}
