// A transaction's edits that haven't been taken back. Every script pays for these, whether or not
// it undoes anything, so a record's old text is only kept if it would otherwise be lost.

// How to get back what a record was before an edit.
pub type Reversal =
  | as_found            // It was the transaction's first edit there, which overwrites nothing.
  | shorten(size: Int)  // It only added to the text.
  | replace(Text?)

pub data Edit { key: Text, reversal: Reversal }

// An edit's key, and all that its record was before it. Only proofs keep this.
pub spec data Original { key: Text, value: Text? }

// What a transaction found in a record that it has edited, and what it has left there.
pub spec data Values { found: Text?, left: Text? }

pub type History {
  edits: List<Edit> = [],
  pub readonly originals: ProofOnly<List<Original>> = proof_only([]),
  // The edited records as they were after each edit.
  states: ProofOnly<List<SpecMap<Text, Values>>> = proof_only([]),
}
  claim @originals.size == @edits.size and @states.size == @edits.size
  // Each reversal leads back to the original,
  claim every at in 0..@edits.size {
    @originals[at].key == @edits[at].key
      and @states[at].get(@edits[at].key) is some(values)
      and leads_back(@edits[at].reversal, values, @originals[at].value)
  }
  // and so to the state that the edit before it left.
  claim every at in 1..@edits.size { is_step_back(@states[at], @originals[at], @states[at - 1]) }

pub fn History.new() -> History { History {} }

pub fn History.last(self) -> read Edit? {
  claim result?.key == @originals.last()?.key

  @edits.last()
}

pub fn History.push(
  edit self,
  key: Str,
  take reversal: Reversal,
  before: ProofOnly<Text?>,
  after: ProofOnly<Values>,
) {
  proved require leads_back(reversal, after, before)
  proved require if @expected(key) is some(values) { values == Values { ..after, left: before } }

  claim @originals == old @originals + [Original { key, value: before }]
  claim every other: Text {
    @expected(other) == if other == key { after } else { (old self).expected(other) }
  }

  @edits.push(Edit { key, reversal })
  @originals = proof_only(@originals + [Original { key, value: before }])
  @states = proof_only(@states + [(@states.last() else SpecMap()).with_entry(key, after)])
}

pub fn History.pop(edit self) -> Edit {
  claim (old @originals).last() is some(original)
    and result.key == original.key
    and (old self).expected(original.key) is some(values)
    and leads_back(result.reversal, values, original.value)
    and every key: Text {
      if @expected(key) is some(earlier) {
        (old self).expected(key) is some(later) and earlier == undone(later, key, original)
      }
    }

  claim @originals == (old @originals)[..(old @originals).size - 1]

  last = @edits.pop() else panic("an undo needs an edit")
  @originals = proof_only(@originals[..@edits.size])
  @states = proof_only(@states[..@edits.size])
  last
}

// An edit to a donated record can't be taken back, so no undo will reach the ones before it.
pub fn History.note_donation(edit self, key: Str) {
  claim @originals == after_donation(old @originals, key)
  claim every other: Text { @expected(other) == (old self).expected(other) }

  last = @edits.size - 1
  if last <= 0 or @edits[last].key != key { return }
  @edits.remove_range(0, last)
  @originals = proof_only(@originals[last..])
  @states = proof_only(@states[last..])
}

// The terms that the claims use.

// Returns what a record has to be now, if taking the edits back relies on that.
pub spec fn History.expected(self, key: Str) -> Values? { (try @states.last()).get(key) }

pub spec fn leads_back(reversal: Reversal, values: Values, original: Text?) -> Bool {
  match reversal {
    :as_found => original == values.found
    :shorten(size) => original is some(text)
      and values.left is some(longer)
      and text.size == size
      and longer.starts_with(text)
    :replace(value) => original == value
  }
}

pub spec fn after_donation(originals: [Original], key: Str) -> [Original] {
  if originals.last() is some(last) and last.key == key { [last] } else { originals }
}

spec fn undone(values: Values, key: Str, original: Original) -> Values {
  if key == original.key { Values { ..values, left: original.value } } else { values }
}

spec fn is_step_back(
  after: SpecMap<Text, Values>,
  original: Original,
  before: SpecMap<Text, Values>,
) -> Bool {
  every key: Text {
    if before.get(key) is some(earlier) {
      after.get(key) is some(later) and earlier == undone(later, key, original)
    }
  }
}
