// Follows which of a session's edits are in an editor's text, to tell how far back it has gone.
// Edits are numbered from 1, in the order that they were made, and 0 is the opened document.

import ./session { Action }

pub type Trail {
  numbers: List<Size> = [0],  // Those after `done` have been undone, and can be redone.
  done: Size = 0,
}

pub fn Trail.new() -> Trail { Trail {} }

// The number of the latest edit that's still in the text.
pub fn Trail.latest(self) -> Size { @numbers[@done] }

// `count` is how many edits the editor undid or redid.
pub fn Trail.follow(edit self, action: Action, count: Size) {
  match action {
    :apply(_) => {
      number = @numbers[@numbers.size - 1] + 1
      @done += 1
      @numbers.truncate(@done)
      @numbers.push(number)
    }
    :undo => @done -= count
    :redo => @done += count
    :select(_) | :save | :nothing => {}
  }
}
