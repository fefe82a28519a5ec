// Shares a vector's rows among the cores. A job has its own scratch space and writes only its own
// rows, so the result doesn't depend on the number of cores.
import parallel
import ./space { Space }
import ./symmetry { Label }
import ./tiles { panel_width }

// Most jobs have this many rows.
pub const job_rows = 2 * panel_width

// Calls `work` on all cores, with about `rows` whole rows of a block, its up label and the first
// row's number.
pub inline fn each_job(
  space: Space,
  rows: Size,
  edit vector: [F64],
  work: pure fn(Label, Size, edit [F64]),
) {
  var jobs = List<(Label, Size)>(), bounds: List<Int> = [0]
  for label, block in space.blocks {
    if block.is_empty() { continue }
    step = block.rows.ceil_div(max((block.rows + rows / 2) / rows, 1)).round_up(panel_width)
    for first_row in 0..block.rows by step {
      jobs.push((Label(label), first_row))
      bounds.push(block.start + min(first_row + step, block.rows) * block.columns)
    }
  }

  parallel.parts(edit vector, bounds, (at, edit part) => work(jobs[at].0, jobs[at].1, edit part))
}
