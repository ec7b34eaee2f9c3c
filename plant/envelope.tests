import codec

test "a save has its version, its size, its contents and its checksum" {
  expect codec.hex(wrap("abc")) == "02000000" + "0300000000000000" + "616263" + "a74cd22c"
}

test "any contents come back as they went in" (contents: List<u8>) {
  expect unwrap(wrap(contents)) == contents
}

test "an unknown version is refused, though its checksum is right" {
  var save = copy wrap("abc")[..head_size + 3]
  save[0] = each(0, 3)
  save.put_le32(crc.crc32(0, save))
  expect unwrap(save) is none
}
