// The C buffer as the new editor uses it.
//
// Nothing can be proved about the C code. So proofs follow `text`, which is what the buffer should
// hold, and claims about it have the condition `is_faithful`: that C has answered every read so far
// with just that.

import ./change { Change, spliced }
import ./gap_buffer { GapBuffer }

pub type Buffer {
  characters: GapBuffer,
  pub readonly text: ProofOnly<List<Char>> = proof_only([]),
  pub readonly is_faithful: ProofOnly<Bool> = proof_only(true),
}

pub fn Buffer.new() -> Buffer {
  claim result.text.size == 0 and result.is_faithful

  Buffer { characters: GapBuffer.new() }
}

pub fn Buffer.read_all(self) -> List<Char> { @slice(0, @characters.size()) }

fn Buffer.slice(self, at: Size, count: Size) -> List<Char> {
  @characters.slice(at, count) catch _ { panic("the editor read outside the text") }
}

// Works out the change that would put `text` in place of a range, by reading what's there.
pub fn Buffer.plan(edit self, at: Size, count: Size, take text: List<Char>) -> Change {
  claim result.at == at and result.inserted == old text
  claim @text == old @text
  claim @is_faithful == (old @is_faithful and result.removed.size == count and result.fits(@text))

  change = Change { at, removed: @slice(at, count), inserted: text }
  @is_faithful = proof_only(@is_faithful and change.removed.size == count and change.fits(@text))
  change
}

pub fn Buffer.apply(edit self, change: Change) {
  claim @text == change.applied_to(old @text) and @is_faithful == old @is_faithful

  // C is asked for this change, once.
  claim GapBuffer.replace.calls.size == 1
  claim before GapBuffer.replace(_, at, count, text) {
    at == change.at and count == change.removed.size and text == change.inserted
  }

  @characters.replace(change.at, change.removed.size, change.inserted) catch _ {
    panic("the editor wrote outside the text")
  }

  @text = proof_only(change.applied_to(@text))
}
