// A table of text cells. Values are only ever moved, so each keeps its spelling.

// Each row has one cell for each column, in the same order.
pub data Table { columns: List<Text>, rows: List<List<Text>> }

pub spec fn Table.is_rectangular(self) -> Bool {
  every row in @rows { row.size == @columns.size }
}
