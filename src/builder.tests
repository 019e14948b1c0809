import ./model { Corner }

type Few = Int where 0 <= it <= 2
data Step { group: Few, material: Few, corners: [(Few, Few, Few); 3] }

fn named(group: Few) -> Name { Name { group: [u8('a') + u8(group)] } }

fn corner_of(numbers: (Few, Few, Few)) -> Corner {
  Corner { position: u32(numbers.0 + 1), texture: u32(numbers.1), normal: u32(numbers.2) }
}

fn built(steps: [Step]) -> (List<Part>, List<Run>, List<Look>) {
  var builder = Builder()
  for step in steps {
    builder.select(named(step.group), Look { material: u32(step.material) })
    var faces = Faces {}
    faces.push([corner_of(step.corners[0]), corner_of(step.corners[1]), corner_of(step.corners[2])])
    builder.add(faces, 0, 1)
  }

  builder.finish(3)
}

test "the runs give back each triangle, with its part and its look" (
  pattern: List<Step>,
  is_long: Bool,
) {
  steps = if is_long { pattern.repeat(128 / max(pattern.size, 1) + 1) } else { pattern }
  (parts, runs, looks) = built(steps)
  var drawn = List.filled(parts.size, 0), at = 0
  for run in runs {
    part = parts[run.part]
    own_looks = part.spans.flat_map(span => List.filled(span.size, span.look))
    for own in drawn[run.part]..drawn[run.part] + run.size {
      triangle = part.triangles[own]
      step = steps[at]
      expect part.name == named(step.group)
      expect looks[own_looks[own]].material == step.material
      expect run.has_material == (step.material != 0)
      expect triangle.corners.map(number => part.corner(number)) == step.corners.map(corner_of)
      at += 1
    }

    drawn[run.part] += run.size
  }

  expect at == steps.size
}

test "a corner has one number for each material that its part uses it with" (steps: List<Step>) {
  (parts, _, _) = built(steps)
  for part in parts {
    own = steps.filter(step => named(step.group) == part.name)
    used = own.flat_map(step => step.corners.map(corner => (step.material, corner)))
    expect part.used_corner_count() == Set.of(used).size
  }
}
