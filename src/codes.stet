// Recognizes the cells that hold a code for a missing answer.
import decimal { Unbounded }
import ./plan { Plan }
import ./survey { least_long_number }
import ./terms { codes_of, first_code_in, is_missing, matches_code }

// One of a column's codes, without the spaces around it. It's parsed once, and not for each cell.
pub type Code { spelling: Text, number: F64? }

// The column's codes, from every entry of the plan that names it.
pub fn codes_for(column: Text, plan: Plan) -> List<Code> {
  claim are_codes_of(result, column, plan)

  plan.missing
    .filter(entry => entry.column == column)
    .flat_map(entry => entry.codes)
    .map(code => Code { spelling: code.trim(), number: code.trim().to_float() })
}

pub spec fn are_codes_of(codes: [Code], column: Text, plan: Plan) -> Bool {
  codes.size == codes_of(column, plan).size and every at, code in codes_of(column, plan) {
    codes[at].spelling == code.trim() and identical(codes[at].number, code.trim().to_float())
  }
}

// Whether a cell is this code, given its trimmed spelling and the number that it spells, if any.
fn Code.matches(self, spelling: Str, number: F64?) -> Bool {
  value = @number else return spelling == @spelling
  if number != value { return false }

  // Many long numbers round to one float, and only one of them is the code.
  value.abs() < least_long_number or Unbounded.read(spelling) == Unbounded.read(@spelling)
}

// The position of the first code that the cell matches, given the number that it spells, if any. A
// blank has none.
pub fn first_match(
  cell: Text,
  number: F64?,
  codes: [Code],
  column: ProofOnly<Text>,
  plan: ProofOnly<Plan>,
) -> Int? {
  proved require are_codes_of(codes, column, plan), identical(number, cell.trim().to_float())
  claim result == first_code_in(cell, column, plan)
  claim (result is not none or cell.is_blank()) == is_missing(cell, column, plan)

  if cell.is_blank() { return none }
  spelling = cell.trim()
  prove every at, code in codes_of(column, plan) {
    codes[at].matches(spelling, number) == matches_code(cell, code)
  }

  codes.find_where(code => code.matches(spelling, number))
}
