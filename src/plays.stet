// One word that has been played, with its slice and any disputes about them.
import ../share/slicing { Line }
import ../share/words { Word }

// `word` is what the line spelled when it was claimed.
pub data Slice { line: Line, word: Text }

// What a player did on their turn. `start` is where the word begins along the strip, and
// `strip_version` is the one that they wrote it against.
pub data Entry {
  player: Text,
  word: Word,
  start: Size,
  strip_version: Int,
  slice: Slice?,
  at: Moment,
}

// The two things in a turn that can be disputed.
pub type Part = word | slice

pub type Ruling = stands | struck

pub data Dispute { raised_by: Text, ruling: Ruling? = none }

pub data Play {
  entry: Entry,
  word_dispute: Dispute? = none,
  slice_dispute: Dispute? = none,
  is_peeled: Bool = false,  // Whether its letters have been taken off the strip.
}
  where (not is_peeled or word_dispute?.ruling == :struck)
    and (slice_dispute is none or entry.slice is not none)

pub fn Play.dispute(self, part: Part) -> Dispute? {
  match part {
    :word => @word_dispute
    :slice => @slice_dispute
  }
}

pub fn Play.with_dispute(self, part: Part, dispute: Dispute) -> Play {
  match part {
    :word => Play { ..self, word_dispute: dispute }
    :slice => Play { ..self, slice_dispute: dispute }
  }
}

pub fn Play.is_struck(self, part: Part) -> Bool { @dispute(part)?.ruling == :struck }

// A slice goes with its word, so once that's struck out there's nothing left to settle.
pub fn Play.awaits_ruling(self, part: Part) -> Bool {
  @dispute(part) is some(dispute) and dispute.ruling is none and not @is_struck(:word)
}

pub fn Play.points(self) -> Int {
  spec counts = @word_dispute?.ruling != :struck and @slice_dispute?.ruling != :struck
  claim result
    == if counts and @entry.slice is some(slice) { slicing.coils_crossed(slice.line) } else { 0 }

  if @is_struck(:word) or @is_struck(:slice) { return 0 }
  @entry.slice?.line.points() else 0
}
