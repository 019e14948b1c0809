part of corners

// Whether each slot that's in use has the corner of its number.
spec fn Numbers.is_sound(self) -> Bool {
  @corners.size > 0
    and (@materials.is_empty() or @materials.size == @corners.size)
    and every bucket in @buckets {
      every k in 0..bucket_size {
        corner = Corner {
          position: bucket.positions[k],
          texture: bucket.textures[k],
          normal: bucket.normals[k],
        }

        bucket.numbers[k] == 0 or @corners.get(bucket.numbers[k]) == corner
      }
    }
}

spec fn Numbers.has(self, number: u32, corner: Corner, material: u32) -> Bool {
  number > 0
    and @corners.get(number) == corner
    and (@materials.is_empty() or @materials.get(number) == material)
}

// Whether the group's first `count` corners have their numbers.
spec fn Numbers.has_numbered(self, group: Group, count: Int) -> Bool {
  count <= 3 * group_size and every at in 0..count {
    corner = Corner {
      position: group.positions[at],
      texture: group.textures[at],
      normal: group.normals[at],
    }

    @has(group.numbers[at], corner, group.materials[at])
  }
}

// Whether the first `count` triangles have been numbered.
spec fn Numbers.has_all(
  self,
  triangles: [Triangle],
  count: Int,
  faces: Faces,
  materials: [u32],
) -> Bool {
  count <= min(triangles.size, materials.size) and every at in 0..count {
    every k in 0..3 {
      @has(triangles[at].corners[k], faces.corner(at, k), materials[at])
    }
  }
}

spec fn is_loaded(slots: Slots, column: [Triangle], start: Int) -> Bool {
  every slot, number in slots { number == number_at(column, start + slot / 3, slot % 3) }
}

spec fn SpanCursor.is_at(self, at: Int, spans: [Span], looks: [Look]) -> Bool {
  @begun <= spans.size
    and at <= @end
    and @end == span_start(spans, @begun)
    and every later in at..@end { materials_in(spans, looks).get(later) == @material }
}

spec fn are_all_one(materials: [u32]) -> Bool {
  every material in materials { material == materials[0] }
}

proof fn one_material(spans: [Span], looks: [Look]) {
  require every span in spans {
    model.material_of(span.look, looks) == model.material_of(spans[0].look, looks)
  }

  claim are_all_one(materials_in(spans, looks))

  looks_come_from_spans(spans)
}

proof fn looks_come_from_spans(spans: [Span]) {
  claim every look in model.looks_in(spans) {
    any span in spans { span.look == look }
  }
}

proof fn numbers_keep_apart(
  numbers: Numbers,
  triangles: [Triangle],
  faces: Faces,
  materials: [u32],
) {
  require materials.size == triangles.size,
    numbers.has_all(triangles, triangles.size, faces, materials)
  require not numbers.materials.is_empty() or are_all_one(materials)
  claim keeps_apart(triangles, materials)
}
