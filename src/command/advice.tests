// The report's advice on exporting, when few corners are shared.
import server/scenarios { CommandResult, read_file, run_command }
import ./helpers { heading, vertices, with_model }

const merging = "Try merging equal vertices, and any texture coordinates, before exporting."
const smoothing = "Try exporting with smooth shading, or without normals."

test "she's told when flat shading leaves nothing to share" with scenarios {
  is_flat = each(false, true)
  var model: Text = vertices
  for face in 1..=100 {
    normal = if is_flat { face } else { 1 }
    model += "vn 0 0 {face}\nf 1//{normal} 2//{normal} 3//{normal}\n"
  }

  with_model(model, () => {
    stdout = run_command("in.obj out.obj").stdout
    expect stdout.contains("in all\nFew corners are shared, so no order can go below 3.000.")
      == is_flat
  })
}

test "a flat-shaded model keeps its order, and she's told to export it smooth" with scenarios {
  var model = "v 0 0 0\nv 1 0 0\nv 0 1 0\ng jaw\n", normals = "", faces = ""
  for n in 1..=100 {
    (normal, face) = ("vn 0 0 {n}\n", "f 1//{n} 2//{n} 3//{n}\n")
    model += normal + face
    normals += normal
    faces += face
  }

  with_model(model, () => {
    stdout = heading(cache: 1) + """
              100   3.000   3.000  kept, no gain          jaw
              100   3.000   3.000  in all
      Few corners are shared, so no order can go below 3.000. {smoothing}

      """
    expect run_command("in.obj out.obj --cache 1") == CommandResult { stdout }
    expect read_file("out.obj") == "v 0 0 0\nv 1 0 0\nv 0 1 0\n{normals}g jaw\n{faces}"
  })
}

test "for a scan with no normals, she's told to merge its vertices" with scenarios {
  var model = ""
  for x in 0..50 {
    model += "v {x} 0 0\nv {x + 1} 0 0\nv {x} 1 0\nv {x + 1} 0 0\nv {x + 1} 1 0\nv {x} 1 0\n"
  }

  model += "g scan\n"
  for first in 1..300 by 3 { model += "f {first} {first + 1} {first + 2}\n" }
  with_model(model, () => {
    stdout = heading(cache: 16) + """
              100   3.000   3.000  kept, no gain          scan
              100   3.000   3.000  in all
      Few corners are shared, so no order can go below 3.000. {merging}

      """
    expect run_command("in.obj out.obj") == CommandResult { stdout }
  })
}

test "whatever keeps corners apart, the advice speaks of normals just if there's a vn line"
    with scenarios {
  face = each(
    "v 0\nv 0\nv 0\nf -3 -2 -1\n",
    "vt 0\nf 1/-1 2/-1 3/-1\n",
    "vn 0\nf 1//-1 2//-1 3//-1\n",
    "usemtl N\nf 1 2 3\n",
    "g N\nf 1 2 3\n",
  )

  var model: Text = vertices
  for n in 0..100 { model += face.replace("N", "{n}") }
  model += each("", "vn 0 0 1\n", "# vn 0 0 1\n")
  advice = if model.contains("\nvn ") { smoothing } else { merging }

  with_model(model, () => {
    expect run_command("in.obj out.obj").stdout.ends_with("can go below 3.000. {advice}\n")
  })
}
