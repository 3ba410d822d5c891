test "all that's added is printed, in whole chunks but for the last" (texts: List<Text>, size: u8) {
  chunk_size = Int(size) + 1
  var spool = Spool(chunk_size), chunks = List<List<u8>>()
  for text in texts { spool.add(text, bytes => chunks.push(copy bytes)) }
  expect chunks.all(chunk => chunk.size == chunk_size)

  _ = spool.finish(bytes => chunks.push(copy bytes))
  expect chunks.flatten() == texts.join("").bytes
}

test "a phrase of any size is followed by the next, with no padding between them" {
  text = "x".repeat(each(0..128))
  var room = [u8(0); 256], at: Size = 0
  Phrase<128>(text).put(edit room, edit at)
  Phrase<8>("1234567").put(edit room, edit at)
  expect room[..at] == "{text}1234567".bytes
}
