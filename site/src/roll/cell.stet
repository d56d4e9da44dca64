// The melody's grid, which has a column for each step and a row for each degree.
import ../rules/melody { Degree, degree_count }

pub data Cell { step: Int, degree: Degree }

// The cell at these fractions of the grid's width and height, or the nearest one.
pub fn Cell.at(across: F64, down: F64, step_count: Int) -> Cell {
  row = (down * F64(degree_count)).floor().to_int_clamped(0, degree_count - 1)
  step = (across * F64(step_count)).floor().to_int_clamped(0, step_count - 1)
  Cell { step, degree: degree_count - 1 - row }
}

// A cell in each column on the way to `end`, so that a quick sweep leaves no gaps.
pub fn Cell.line_to(self, end: Cell) -> List<Cell> {
  count = max((end.step - @step).abs(), 1)
  List.filled_by(count, i => Cell {
    step: @step + (end.step - @step) * (i + 1) / count,
    degree: @degree + (end.degree - @degree) * (i + 1) / count,
  })
}

expect Cell.at(-0.2, 1.5, 8) == Cell { step: 0, degree: 0 }
expect Cell.at(1.0, 0.0, 8) == Cell { step: 7, degree: 11 }

expect Cell { step: 5, degree: 1 }.line_to(Cell { step: 3, degree: 7 })
  == [Cell { step: 4, degree: 4 }, Cell { step: 3, degree: 7 }]
