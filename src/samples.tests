// Ways to make designs, openings and charts, which the other test files share.
import ./chart { Form }
import ./design { Change, Design }
import ./grid { Spot }
import ./opening { Opening }

pub fn design_after(changes: [Change]) -> Design {
  var design = Design.new()
  for change in changes { design.apply(change) }
  design
}

// The numbers are as they're typed in "5 x 14 at 1, 27", so rows and columns count from 1.
pub fn opening(width: Int, height: Int, row: Int, column: Int) -> Opening {
  Opening { top_left: Spot { x: column - 1, y: row - 1 }, width, height }
}

pub fn chart_of(design: Design, form: Form = :short) -> Text {
  var bytes = List<u8>()
  chart.write(design, form, piece => bytes.extend(piece))
  bytes.into_text() else panic("a chart is text")
}
