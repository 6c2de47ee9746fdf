// A transaction's edits that haven't been taken back. Every script pays for these, whether or not
// it undoes anything, so a record's old text is only kept if it would otherwise be lost.

// How to get back what a record was before an edit.
pub type Reversal =
  | as_found            // It was the transaction's first edit there, which overwrites nothing.
  | shorten(size: Int)  // It only added to the text.
  | replace(Text?)

pub data Edit { key: Text, reversal: Reversal }

pub type History { edits: List<Edit> = [] }

pub fn History.new() -> History { History {} }

pub fn History.last(self) -> read Edit? { @edits.last() }

pub fn History.push(edit self, key: Str, take reversal: Reversal) {
  @edits.push(Edit { key, reversal })
}

pub fn History.pop(edit self) -> Edit { @edits.pop() else panic("an undo needs an edit") }

// An edit to a donated record can't be taken back, so no undo will reach the ones before it.
pub fn History.note_donation(edit self, key: Str) {
  if @edits.last() is some(last) and last.key == key { @edits.remove_range(0, @edits.size - 1) }
}
