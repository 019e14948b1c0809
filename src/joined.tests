// A model's file in one piece, for the tests that don't go through main.
import ./drawing { BatchSize, Drawing, max_batch_size }
import ./first_use
import ./model { Model }
import ./obj_writer { Pieces }

pub fn whole(drawing: Drawing, step: Size = obj_writer.vertices_per_piece) -> List<u8> {
  var bytes = List<u8>()
  Pieces(drawing, step).write(piece => bytes.extend(piece))
  bytes
}

// With its vertices in first-use order.
pub fn arranged(take model: Model, step: BatchSize = max_batch_size) -> List<u8> {
  var drawing = Drawing(model, step)
  first_use.arrange(edit drawing)
  whole(drawing, step)
}
