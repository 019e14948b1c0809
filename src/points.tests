fn numbers_in(line: Str) -> (F64, F64, F64)? {
  point_in(line).map(point => (point.x, point.y, point.z))
}

expect numbers_in("v -1 +.5 2.E-3") == (-1.0, 0.5, 0.002)
expect numbers_in("v\t+2.  007 \t.4e+1") == (2.0, 7.0, 4.0)
expect numbers_in("v 1e308 1e-999 -0") == (1e308, 0.0, 0.0)
expect numbers_in(each("v 1 2 3 0.9 nan é", "v 1 2 3# tip")) == (1.0, 2.0, 3.0)
expect numbers_in(each("v", "v 1 2", "v 1 2 # 3")) is none

test "only a finite decimal is a number" {
  value = each(
    "1,5",
    "nan",
    "inf",
    "-Infinity",
    "1e999",
    "0x10",
    "1_0",
    ".",
    "-",
    "1e",
    "e1",
    "1.0f",
    "--1",
  )
  expect numbers_in(each("v {value} 2 3 4", "v 1 {value} 3 4", "v 1 2 {value} 4")) is none
}
