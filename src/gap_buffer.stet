// The old editor core's text buffer, in legacy/buffer.c. gap_buffer.c answers the port.

// The range isn't inside the text.
pub data OutOfRange {}

pub foreign type GapBuffer

pub port GapBuffers {
  GapBuffer.new() -> GapBuffer
  GapBuffer.size(self) readonly -> Size

  // Positions count characters.
  GapBuffer.slice(self, at: Size, count: Size) readonly -> List<Char> fails OutOfRange
  GapBuffer.replace(edit self, at: Size, count: Size, text: [Char]) fails OutOfRange
}
