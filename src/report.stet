// The table of cache misses that the user is shown.
import ./cache { CacheSize }
import ./model { Model, Splits }
import ./part_names { printed_name }
import ./reorder_rules { Outcome }

pub fn report(model: Model, outcomes: [Outcome], is_last: [Bool], size: CacheSize) -> Text {
  require model.parts.size == outcomes.size, model.parts.size == is_last.size

  parts = model.parts
  var text = "Cache misses per triangle, with a cache of {size.with_noun("corner", "corners")}:\n"
  text += row("triangles", "before", "after", "{"order".pad_end(21)}  part")
  var last_rows = ""
  for at, part in parts {
    outcome = outcomes[at]
    remark = "{outcome.verdict.text.pad_end(21)}  {printed_name(part.name)}"
    edit rows = if is_last[at] { last_rows } else { text }
    rows += counts_row(part.triangles.size, outcome.misses_before, outcome.misses_after, remark)
  }

  text += last_rows

  triangles = parts.sum(part => part.triangles.size)
  before = outcomes.sum(outcome => outcome.misses_before)
  after = outcomes.sum(outcome => outcome.misses_after)
  text += counts_row(triangles, before, after, "in all")
  text += split_lines(model.splits)

  // Counting the corners takes a while, and isn't needed if there can't be that many.
  if not shares_few_corners(parts.sum(part => part.corner_count), triangles) { return text }
  corners = parts.sum(part => part.used_corner_count())
  if shares_few_corners(corners, triangles) {
    text += "Few corners are shared, so no order can go below {ratio(corners, triangles)}. "
    text += if model.normals.size == 0 {
      "Try merging equal vertices, and any texture coordinates, before exporting.\n"
    } else {
      "Try exporting with smooth shading, or without normals.\n"
    }
  }

  text
}

fn split_lines(splits: Splits) -> Text {
  if splits.faces == 0 { return "" }
  text = "Faces split: {splits.faces.with_commas()}, "
    + "into {splits.triangles.with_commas()} triangles.\n"
  doubtful = splits.doubtful else return text
  "{text}Doubtful faces: {doubtful.faces.with_commas()}, "
    + "the first on line {doubtful.line_number}, in {printed_name(doubtful.name)}.\n"
}

// A smooth surface has about half a corner for each triangle, and a flat-shaded one up to three. So
// has a handful of triangles, which needs no advice.
fn shares_few_corners(corners: Int, triangles: Int) -> Bool {
  triangles >= 100 and 2 * corners >= 3 * triangles
}

fn counts_row(triangles: Int, before: Int, after: Int, remark: Str) -> Text {
  row(triangles.with_commas(), ratio(before, triangles), ratio(after, triangles), remark)
}

fn row(triangles: Str, before: Str, after: Str, remark: Str) -> Text {
  "{triangles.pad_start(11)}  {before.pad_start(6)}  {after.pad_start(6)}  {remark}\n"
}

fn ratio(misses: Int, triangles: Int) -> Text { (F64(misses) / F64(triangles)).to_fixed(3) }
