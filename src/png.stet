// Just enough of PNG to put a picture inside an SVG, which can't hold a PPM. Nothing is compressed.
import crc
import ./picture { Picture }

pub fn encode(picture: Picture) -> List<u8> {
  var header = List<u8>()
  header.put_be32(u32(picture.width))
  header.put_be32(u32(picture.height))
  header.extend([8, 2, 0, 0, 0])  // This is 8-bit RGB, with no interlacing.

  var rows = List<u8>()
  for row in picture.pixels.chunks(picture.width) {
    rows.push(0)  // The row has no filter.
    for pixel in row { rows.extend(pixel) }
  }

  var file: List<u8> = [0x89, 'P', 'N', 'G', '\r', '\n', 0x1a, '\n']
  add_chunk(edit file, "IHDR", header)
  add_chunk(edit file, "IDAT", zlib_stored(rows))
  add_chunk(edit file, "IEND", [])
  file
}

fn add_chunk(edit file: List<u8>, name: Str, body: [u8]) {
  file.put_be32(u32(body.size))
  file.extend(name)
  file.extend(body)
  file.put_be32(crc.crc32(crc.crc32(0, name), body))
}

const block_bytes = 65535

fn zlib_stored(bytes: [u8]) -> List<u8> {
  var stream: List<u8> = [0x78, 0x01]
  for start in 0..bytes.size by block_bytes {
    block = bytes[start..].first_items(block_bytes)
    stream.push(if start + block.size == bytes.size { 1 } else { 0 })
    stream.put_le16(u16(block.size))
    stream.put_le16(~u16(block.size))
    stream.extend(block)
  }

  stream.put_be32(adler32(bytes))
  stream
}

fn adler32(bytes: [u8]) -> u32 {
  var low = 1, high = 0
  for byte in bytes {
    low = (low + Int(byte)) % 65521
    high = (high + low) % 65521
  }

  u32(high * 65536 + low)
}
