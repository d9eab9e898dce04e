import codec

test "a small picture matches the file that's made with zlib itself" {
  expected = "89504e470d0a1a0a0000000d494844520000000100000002080200000016e321700000001349"
    + "4441547801010800f7ff0001020300fafbfc060a02f8b6d5ee540000000049454e44ae426082"
  expect codec.hex(encode(Picture { width: 1, height: 2, pixels: [[1, 2, 3], [250, 251, 252]] }))
    == expected
}

test "only the last block is marked as the last" {
  stream = zlib_stored(List.filled(2 * block_bytes, u8(200)))
  expect stream[2] == 0 and stream[2 + 5 + block_bytes] == 1
  expect stream.be32(stream.size - 4) == 0x3d5b15e1
}
