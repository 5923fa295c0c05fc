// Decides which of a passage's marked values become parameters.

// The ids of the values that the copies of a passage have at one place.
pub type Column = List<Size>

// `sources` has, for each place, the parameter that fills it, or none if its value stays in the
// fragment. `parameters` has the column that's passed for each parameter.
pub data Binding { sources: List<Size?>, parameters: List<Column> }

pub fn is_constant(column: [Size]) -> Bool { column.all(id => id == column[0]) }

// A value stays in the fragment exactly if all the copies have it. Otherwise its parameter gives
// each copy its own value back.
spec fn restores(source: Size?, parameters: [Column], column: Column) -> Bool {
  is_same = every i in 0..column.size { column[i] == column[0] }
  match source {
    none => is_same
    some(parameter) =>
      not is_same and parameter < parameters.size and parameters[parameter] == column
  }
}

// Two places share a parameter if they have the same value as each other in every copy.
pub fn bind(columns: [Column]) -> Binding {
  claim result.sources.size == columns.size
  claim every place, column in columns {
    restores(result.sources[place], result.parameters, column)
  }

  var sources = List<Size?>(), parameters = List<Column>(), known = Map<Column, Size>()
  for column in columns {
    invariant every passed, index in known {
      index < parameters.size and parameters[index] == passed
    }

    if is_constant(column) {
      sources.push(none)
    } else if known.get(column) is some(parameter) {
      sources.push(parameter)
    } else {
      known[column] = parameters.size
      sources.push(parameters.size)
      parameters.push(column)
    }
  }

  Binding { sources, parameters }
}

expect bind([[1, 2], [3, 3], [2, 1], [1, 2]])
  == Binding { sources: [0, none, 1, 0], parameters: [[1, 2], [2, 1]] }
