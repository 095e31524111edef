// Sorts a table's rows into numbered classes, so that later steps compare numbers and not text.

// Each row's class, and the number of classes.
pub data Classes { of_row: List<Int>, count: Size }

// Rows are in the same class if they have the same key.
pub fn Classes.by_key<K: Key + Copy>(row_count: Size, key_of: fn(Int) -> K) -> Classes {
  claim result.of_row.size == row_count

  var class_of_key = Map<K, Int>()
  of_row = List.filled_by(row_count, row => {
    next_class = class_of_key.size
    class_of_key.get_or_insert(key_of(row), next_class)
  })

  Classes { of_row, count: class_of_key.size }
}

// Rows are in the same class if they are in each of `parts`. With no parts, all rows are.
pub fn Classes.combined(row_count: Size, parts: [Classes]) -> Classes {
  claim result.of_row.size == row_count

  var classes = Classes.by_key(row_count, _ => 0)
  for part in parts {
    classes = Classes.by_key(row_count, row => (classes.of_row[row], part.of_row[row]))
  }

  classes
}

// How many rows each class has.
pub fn Classes.sizes(self) -> List<Int> {
  var sizes = List.filled(@count, 0)
  for class in @of_row { sizes[class] += 1 }
  sizes
}

// For each row, how many rows are in its class, itself included.
pub fn Classes.crowds(self) -> List<Int> {
  claim result.size == @of_row.size

  sizes = @sizes()
  @of_row.map(class => sizes[class])
}
