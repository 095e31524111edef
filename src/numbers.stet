// Reads a column of numbers, in which each cell is a number, a blank, or a code for a missing
// answer.
import decimal { Unbounded }
import ./classes { Classes }
import ./plan { Plan }
import ./problem { Problem }
import ./roles { Role }
import ./survey { Column }
import ./table { Table }
import ./terms {
  codes_in, codes_of, first_code_decides, first_code_in, is_missing, is_readable, matches_code,
  number_in,
}

// This is 2^53, the first float that two whole numbers round to.
const least_long_number = 9_007_199_254_740_992.0

// One of a column's codes, without the spaces around it. It's parsed once, and not for each cell.
type Code { spelling: Text, number: F64? }

// A cell's real number, or else the position of the first code that it matches. A blank has
// neither. A code has no number, so no later step can take it for one.
data Answer { number: F64?, code: Int? }

// Fails at the first cell that's neither a number nor a missing answer.
pub fn read_numbers(table: Table, at: Int, role: Role, plan: Plan) -> Column fails Problem {
  proved require table.is_rectangular(), 0 <= at < table.columns.size
  proved require role.describes(table.columns[at], plan), role.holds_numbers
  claim succeeds == is_readable(at, table.columns[at], table, plan)
  claim if succeeds { result.describes(table, at, plan) }

  name = table.columns[at]
  codes = codes_for(name, plan)
  var numbers = List<F64?>(), matched = List<Int?>()
  for row, cells in table.rows {
    invariant numbers.size == row and matched.size == row
    invariant every done in 0..row {
      numbers[done] == number_in(table.rows[done][at], name, plan)
        and matched[done] == first_code_in(table.rows[done][at], name, plan)
    }

    answer = read_cell(cells[at], codes, proof_only(name), proof_only(plan))
      else fail :not_a_number(row, name)
    numbers.push(answer.number)
    matched.push(answer.code)
  }

  prove every a, first in table.rows {
    every b, second in table.rows {
      (matched[a] == matched[b])
        == (codes_in(first[at], name, plan) == codes_in(second[at], name, plan))
    }
  } by {
    first_code_decides(first[at], second[at], name, plan)
  }

  Column { name, role, values: by_value(numbers, matched), numbers }
}

// It's none if the cell is neither a number nor a missing answer.
fn read_cell(cell: Text, codes: [Code], column: ProofOnly<Text>, plan: ProofOnly<Plan>) -> Answer? {
  proved require are_codes_of(codes, column, plan)
  claim (result is none)
    == (not is_missing(cell, column, plan) and number_in(cell, column, plan) is none)
  claim if result is some(answer) {
    answer.number == number_in(cell, column, plan)
      and answer.code == first_code_in(cell, column, plan)
  }

  if cell.is_blank() { return Answer { number: none, code: none } }
  spelling = cell.trim()
  number = spelling.to_float()
  prove every at, code in codes_of(column, plan) {
    codes[at].matches(spelling, number) == matches_code(cell, code)
  }

  code = codes.find_where(candidate => candidate.matches(spelling, number))
  if code is not none { return Answer { number: none, code } }
  Answer { number: try number, code: none }
}

// The column's codes, from every entry of the plan that names it.
fn codes_for(column: Text, plan: Plan) -> List<Code> {
  claim are_codes_of(result, column, plan)

  plan.missing
    .filter(entry => entry.column == column)
    .flat_map(entry => entry.codes)
    .map(code => Code { spelling: code.trim(), number: code.trim().to_float() })
}

// Whether a cell is this code, given its trimmed spelling and the number that it spells, if any.
fn Code.matches(self, spelling: Str, number: F64?) -> Bool {
  value = @number else return spelling == @spelling
  if number != value { return false }

  // Many long numbers round to one float, and only one of them is the code.
  not is_long(value) or Unbounded.read(spelling) == Unbounded.read(@spelling)
}

// Whether a float this large could stand for several whole numbers.
pub fn is_long(number: F64) -> Bool { number.abs() >= least_long_number }

// Rows are in the same class if they have the same code or none, and equal numbers or none.
fn by_value(numbers: [F64?], codes: [Int?]) -> Classes {
  proved require codes.size == numbers.size
  proved require every number in numbers { number == number }  // No number is NaN.
  claim result.of_row.size == numbers.size
  claim every a, first in numbers {
    every b, second in numbers {
      result.has_together(a, b) == (first == second and codes[a] == codes[b])
    }
  }

  prove every a in numbers {
    every b in numbers { (bits_of(a) == bits_of(b)) == (a == b) }
  } by {
    bits_tell_numbers_apart(a, b)
  }

  Classes.by_key(numbers.size, row => (bits_of(numbers[row]), codes[row]))
}

// Adding 0 turns -0 into 0, so that equal numbers have equal bits.
fn bits_of(number: F64?) -> u64? { number.map(value => (value + 0.0).bits()) }

spec fn are_codes_of(codes: [Code], column: Text, plan: Plan) -> Bool {
  codes.size == codes_of(column, plan).size and every at, code in codes_of(column, plan) {
    codes[at].spelling == code.trim() and identical(codes[at].number, code.trim().to_float())
  }
}

proof fn bits_tell_numbers_apart(a: F64?, b: F64?) {
  require a == a, b == b
  claim (bits_of(a) == bits_of(b)) == (a == b)

  if a is some(x) and b is some(y) { prove ((x + 0.0).bits() == (y + 0.0).bits()) == (x == y) }
}
