// A buffer for output that's put together from short phrases, up to hundreds of megabytes of it.

// A text that's padded to n bytes, so that copying it takes a move or two and no loop. The last
// byte has its size.
pub type Phrase<n> { bytes: [u8; n] } where bytes[n - 1] < n

pub spec fn Phrase.text<n>(self) -> [u8] { @bytes[..@bytes[n - 1]] }

pub fn Phrase.new<n>(text: Str) -> Phrase<n> {
  require text.size < n
  claim result.text() == text.bytes

  var bytes = [u8(0); n]
  bytes[..text.size].copy_from(text.bytes)
  bytes[n - 1] = u8(text.size)
  Phrase { bytes }
}

// Most of a long phrase's bytes are usually padding, so only this many are copied unasked.
const eager_bytes = 64

// Writes the phrase at `at`, and moves `at` past it. It may overwrite up to n bytes.
pub inline fn Phrase.put<n>(self, edit room: [u8], edit at: Size) {
  claim at == old at + @text().size, at < old at + n
  claim at <= room.size and room[..at] == (old room)[..old at] + @text()

  size = @bytes[n - 1]
  room[at..at + min(n, eager_bytes)].copy_from(@bytes[..min(n, eager_bytes)])
  if n > eager_bytes and size > eager_bytes { room[at..at + n].copy_from(@bytes) }
  at += size
}

// Prints in chunks of exactly `chunk_size` bytes, but for the last.
pub type Spool {
  buffer: List<u8>,
  used: Size,
  chunk_size: Size,
  printed: ProofOnly<List<u8>> = proof_only([]),
} where chunk_size > 0
  claim @used <= @buffer.size

// All that has been added, whether it's been printed or is still waiting.
pub spec fn Spool.text(self) -> [u8] { @printed + @buffer[..@used] }

pub fn Spool.new(chunk_size: Size) -> Spool {
  claim result.text() == []

  var buffer = List<u8>()
  buffer.reserve(16 << 10)  // A page of results fits in this, so it won't have to move.
  Spool { buffer, used: 0, chunk_size }
}

// The buffer grows as it's used, so that a short output touches little memory. For a long one, this
// saves the copying.
pub fn Spool.expect_chunks(edit self, max_piece_size: Size) {
  claim @text() == (old self).text()

  @buffer.grow_to(@chunk_size + max_piece_size, 0)
}

// Calls `fill` with `max_size` bytes of room, and keeps as many of them as it returns.
pub inline fn Spool.add_with<E>(
  edit self,
  max_size: Size,
  fill: fn(edit [u8]) -> Size,
  print: fn([u8]) fails E,
) {
  if @buffer.size < @used + max_size { @buffer.grow_to(@used + max_size, 0) }
  @used += fill(edit @buffer[@used..@used + max_size])
  @print_chunks(print)
}

inline fn Spool.print_chunks<E>(edit self, print: fn([u8]) fails E) {
  claim if succeeds { @text() == (old self).text() }

  while @used >= @chunk_size {
    decreases @used

    send(@buffer[..@chunk_size], edit @printed, print)
    @used -= @chunk_size
    @buffer.copy_items(@chunk_size, 0, @used)
  }
}

// A claim can't see the calls of `print`, so the proofs go by the record that's kept here. Nothing
// else may call it.
inline fn send<E>(bytes: [u8], edit printed: ProofOnly<List<u8>>, print: fn([u8]) fails E) {
  print(bytes)
  printed = proof_only(printed + bytes)
}

pub fn Spool.add<E>(edit self, text: Str, print: fn([u8]) fails E) {
  claim if succeeds { @text() == (old self).text() + text.bytes }

  @add_with(text.size, (edit room) => {
    room.copy_from(text.bytes)
    text.size
  }, print)
}

// Prints the rest, and returns the record of all that was printed.
pub fn Spool.finish<E>(take self, print: fn([u8]) fails E) -> ProofOnly<List<u8>> {
  claim if succeeds { result == @text() }

  var printed = @printed
  send(@buffer[..@used], edit printed, print)
  printed
}
