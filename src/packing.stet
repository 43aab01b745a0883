// Compresses an issued outlook's JSON, and gives it back in chunks.
import error
import gzip
import system

pub fn compress(text: [u8]) -> List<u8> {
  var packed = List<u8>()
  gzip.Compressor.new(:gzip).compress_to(chunk => packed.extend(chunk), pack => pack(text))
  packed
}

pub fn decompress(take packed: List<u8>, add: fn([u8]) fails error.Error) {
  var unpacker = gzip.Decompressor.new(:gzip, system.no_limit), unread = some(packed)
  loop {
    chunk = unpacker.next(() => unread.take()) catch _ { panic("`compress` wrote these bytes") }
    add(chunk else return)
  }
}

test "bytes come back as they were" (piece: List<u8>) {
  original = List.filled(each(1, 3_000), piece).flat_map(bytes => copy bytes)
  var unpacked = List<u8>()
  decompress(compress(original), chunk => unpacked.extend(chunk))
  expect unpacked == original
}
