// The C buffer as the new editor uses it.
//
// Nothing can be proved about the C code. So proofs follow `text`, which is what the buffer should
// hold, and claims about it have a condition on C's answers. `reads_match` says that those in one
// call agreed with `text`, and `is_faithful` that the history has never been given one that didn't.

import ./change { Change, spliced }
import ./gap_buffer { GapBuffer }

pub type Buffer {
  characters: GapBuffer,
  pub readonly text: ProofOnly<List<Char>> = proof_only([]),
  pub readonly is_faithful: ProofOnly<Bool> = proof_only(true),
}

// Each read that C has answered in this call gave just what `text` has.
pub spec fn reads_match(text: [Char]) -> Bool {
  (every GapBuffer.size(_) returned size { size == text.size })
    and every GapBuffer.slice(_, at, count) returned read {
      at + count <= text.size and read == text[at..at + count]
    }
}

pub fn Buffer.new(text: [Char]) -> Buffer {
  claim result.text == text and result.is_faithful

  var buffer = Buffer { characters: GapBuffer.new() }
  buffer.apply(Change { at: 0, removed: [], inserted: text })
  buffer
}

pub fn Buffer.read_all(self) -> List<Char> {
  claim if reads_match(@text) { result == @text }

  @slice(0, @characters.size())
}

fn Buffer.slice(self, at: Size, count: Size) -> List<Char> {
  @characters.slice(at, count) catch _ { panic("the editor read outside the text") }
}

// Works out the change that would put `text` in place of a range, by reading what's there.
pub fn Buffer.plan(edit self, at: Size, count: Size, take text: List<Char>) -> Change {
  claim result.at == at and result.inserted == old text
  claim @text == old @text
  claim @is_faithful == (old @is_faithful and result.removed.size == count and result.fits(@text))

  // Only a wrong answer from C can lose that condition. Asking it the wrong question can't.
  claim if reads_match(@text) { @is_faithful == old @is_faithful }

  change = Change { at, removed: @slice(at, count), inserted: text }
  @is_faithful = proof_only(@is_faithful and change.removed.size == count and change.fits(@text))
  change
}

pub fn Buffer.apply(edit self, change: Change) {
  claim @text == change.applied_to(old @text) and @is_faithful == old @is_faithful

  // C is asked for this change, once.
  claim GapBuffer.replace.calls.size == 1
  claim before GapBuffer.replace(_, at, count, text) {
    at == change.at and count == change.removed.size and text == change.inserted
  }

  @characters.replace(change.at, change.removed.size, change.inserted) catch _ {
    panic("the editor wrote outside the text")
  }

  @text = proof_only(change.applied_to(@text))
}
