test "samples are signed and little-endian, and the left one comes first" {
  expect decode([1, 2, 0xff, 0xff, 0x00, 0x80, 0xff, 0x7f, 9])
    == [Frame { left: 513, right: -1 }, Frame { left: -32768, right: 32767 }]
}

test "a window is held back until it's whole" {
  var cutter = Cutter(2)
  expect cutter.add([1, 2, 3, 4, 5]).is_empty()
  expect cutter.add([6, 7, 8, 9]) == [1, 2, 3, 4, 5, 6, 7, 8]
  expect cutter.pending == [9]
}
