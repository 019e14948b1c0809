// Sorts a file's triangles into parts as they arrive, and then numbers each part's corners.
import ./corners
import ./faces { Faces, Limits }
import ./jobs
import ./mesh
import ./model { Look, Name, Part, Run, Span, drawn_by, draws_all }

data Draft { part: Part, faces: Faces = Faces {} }

pub type Builder {
  drafts: List<Draft>,
  runs: List<Run>,
  names: Map<Name, Size>,
  looks: Map<Look, u32>,
  part: Size,  // Where the next triangle goes.
}
  // Each triangle is in one run and one span.
  claim every number, draft in @drafts { drawn_by(@runs, number) == draft.faces.size() }
  claim every draft in @drafts {
    draft.part.spans.sum(span => Int(span.size)) == draft.faces.size()
  }
  claim every run in @runs { run.part < @drafts.size }
  claim if @runs.last() is some(run) { run.part == @part }

pub fn Builder.new() -> Builder {
  Builder { drafts: [], runs: [], names: Map(), looks: Map(), part: 0 }
}

pub spec fn Builder.is_within(self, limits: Limits) -> Bool {
  every draft in @drafts { draft.faces.are_within(limits) }
}

// Sets the part and the look of the triangles that follow. At least one has to.
pub fn Builder.select(edit self, name: Name, look: Look) {
  claim every limits: Limits {
    if (old self).is_within(limits) { @is_within(limits) }
  }

  @part = @names.get_or_insert(name, @drafts.size)
  if @part == @drafts.size { @drafts.push(Draft { part: Part { name } }) }
  number = @looks.get_or_insert(look, u32(@looks.size))
  edit spans = @drafts[@part].part.spans
  if spans.last()?.look != number { spans.push(Span { look: number, size: 0 }) }

  has_material = look.material != 0
  if @runs.last() is some(run) and run.part == @part and run.has_material == has_material { return }
  @runs.push(Run { part: @part, size: 0, has_material })
}

// Adds the triangles of `faces` from `start` up to `end`.
pub fn Builder.add(edit self, faces: Faces, start: Size, end: Size) {
  claim every limits: Limits {
    if (old self).is_within(limits) and faces.are_within(limits) { @is_within(limits) }
  }

  edit draft = @drafts[@part]
  draft.faces.extend(faces, start, end)
  draft.part.spans[draft.part.spans.size - 1].size += u32(end - start)
  @runs[@runs.size - 1].size += end - start
}

pub fn Builder.finish(take self, position_count: Size) -> (List<Part>, List<Run>, List<Look>) {
  proved require every draft in @drafts {
    mesh.are_in_range(draft.faces.positions, position_count + 1)
  }

  claim draws_all(result.1, result.0) and every part in result.0 { part.is_well_formed(result.2) }

  looks = @looks.keys()
  sizes = @drafts.map(draft => draft.faces.size())
  var all = jobs.largest_first(take @drafts, sizes)
  spec given = all.items
  all.items.parallel_each((done, edit draft) => {
    invariant all.items.size == given.size
      and every at in done..given.size { all.items[at] == given[at] }

    draft.number_corners(looks, position_count)
  })

  var parts = List<Part>()
  for draft in take all.into_given_order() { parts.push(take draft.part) }
  (parts, take @runs, looks)
}

fn Draft.number_corners(edit self, looks: [Look], position_count: Size) {
  proved require mesh.are_in_range(@faces.positions, position_count + 1)
  proved require @part.spans.sum(span => Int(span.size)) == @faces.size()
  claim @part.is_well_formed(looks) and @part.triangles.size == old @faces.size()

  faces = replace(edit @faces, Faces {})
  (@part.triangles, @part.corners) = corners.number(faces, @part.spans, looks, position_count)
  @part.corner_count = corners.count_of(@part.corners, position_count)
}
