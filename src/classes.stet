// Sorts a table's rows into numbered classes, so that later steps compare numbers and not text.

// Each row's class, and the number of classes.
pub data Classes { of_row: List<Int>, count: Size }

// Both rows are in one class.
pub spec fn Classes.has_together(self, a: Int, b: Int) -> Bool {
  0 <= a < @of_row.size and 0 <= b < @of_row.size and @of_row[a] == @of_row[b]
}

// Rows are in the same class if they have the same key.
pub fn Classes.by_key<K: Key + Copy>(row_count: Size, key_of: fn(Int) -> K) -> Classes {
  claim result.of_row.size == row_count
  claim every a in 0..row_count {
    every b in 0..row_count { result.has_together(a, b) == (key_of(a) == key_of(b)) }
  }

  var class_of_key = Map<K, Int>()
  var of_row = List<Int>()
  of_row.reserve(row_count)
  for row in 0..row_count {
    invariant of_row.size == row
    invariant every done, class in of_row { class_of_key.get(key_of(done)) == class }
    invariant every key, class in class_of_key {
      class < class_of_key.size and every other, other_class in class_of_key {
        if class == other_class { key == other }
      }
    }

    next_class = class_of_key.size
    of_row.push(class_of_key.get_or_insert(key_of(row), next_class))
  }

  Classes { of_row, count: class_of_key.size }
}

// Rows stay in the same class if they have the same value too.
pub fn Classes.split_by(self, values: [Int]) -> Classes {
  require values.size == @of_row.size
  claim result.of_row.size == @of_row.size
  claim every a in 0..values.size {
    every b in 0..values.size {
      result.has_together(a, b) == (@has_together(a, b) and values[a] == values[b])
    }
  }

  Classes.by_key(values.size, row => (@of_row[row], values[row]))
}

// Rows are in the same class if they are in each of `parts`. With no parts, all rows are.
pub fn Classes.combined(row_count: Size, parts: [Classes]) -> Classes {
  claim result.of_row.size == row_count
  claim every a in 0..row_count {
    every b in 0..row_count {
      result.has_together(a, b) == every part in parts { part.has_together(a, b) }
    }
  }

  var classes = Classes { of_row: List.filled(row_count, 0), count: min(row_count, 1) }
  for done, part in parts {
    invariant every a in 0..row_count {
      every b in 0..row_count {
        classes.has_together(a, b) == every earlier in parts[..done] { earlier.has_together(a, b) }
      }
    }

    classes = classes.split_by(part.of_row)
  }

  classes
}

// How many rows each class has.
pub fn Classes.sizes(self) -> List<Int> {
  claim every class, size in result { size == @of_row.count(other => other == class) }

  var sizes = List.filled(@count, 0)
  for class in @of_row { sizes[class] += 1 }

  sizes
}

// For each row, how many rows are in its class, itself included.
pub fn Classes.crowds(self) -> List<Int> {
  claim result.size == @of_row.size
  claim every row, class in @of_row { result[row] == @of_row.count(other => other == class) }

  sizes = @sizes()
  @of_row.map(class => sizes[class])
}
