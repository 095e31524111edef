// Helpers that the other tests share.
import ./table { Table }

// Builds a table from lines of cells with commas between them. The first line names the columns.
pub fn table_of(lines: [Str]) -> Table {
  Table { columns: cells_of(lines[0]), rows: lines[1..].map(cells_of) }
}

fn cells_of(line: Str) -> List<Text> { line.split(',').map(cell => "{cell}") }
