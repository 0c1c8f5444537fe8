// Finds out whether the folder's chart is out of date.
import io
import ../chart
import ../design { Design }
import ./disk { chart_file }

// Whether the chart is anything but what saving this design writes, or wrote in earlier versions,
// or can't be read. With no saved design there should be no chart.
pub fn is_stale(folder: Path, saved: Design?) -> Bool {
  claim never uses files except [files.read]

  {
    design = saved else return io.exists(chart_file(folder))
    not chart.Form.all.any(form => holds_chart(chart_file(folder), design, form))
  } catch _ {
    true
  }
}

type Differs {}

// The chart of a large wall is long, so it's compared a piece at a time, until one differs.
fn holds_chart(path: Path, design: Design, form: chart.Form) -> Bool {
  if io.stat(path)?.kind != :file { return false }  // Reading a named pipe could wait forever.

  file = io.open(path)
  var at = 0
  chart.write(design, form, piece => {
    if not (file.read_exact(at, piece.size) is some(found) and found == piece) { fail Differs {} }
    at += piece.size
  }) catch Differs(_) {
    return false
  }

  file.size() == at
}
