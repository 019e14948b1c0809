// A model's file in one piece, for the tests that don't go through main.
import ./model { Model }
import ./obj_writer { Pieces, piece_size }

pub fn whole(model: Model, step: Size = piece_size) -> List<u8> {
  var bytes = List<u8>()
  Pieces(model, step).write(piece => bytes.extend(piece))
  bytes
}
