// A mention is one shortcut in a tutorial, in one mark or in several.
import ./marks { Mark }
import ./terms { Term, has_unknown }

// Covers the bytes from `start` to just before `end`.
pub data Mention {
  start: Size,
  end: Size,
  terms: List<Term>,
  purpose: Purpose = :none_given,
  is_set_off: Bool = false,  // Its marks are joined across brackets or markup.
}

// What the words before marked modifiers say to hold them for.
pub type Purpose =
  | none_given
  | next_key        // Hold Ctrl, then press D
  | last_key        // D while holding Ctrl
  | next_or_last    // Esc, then while holding Ctrl, press D
  | last_modifiers  // Hold Alt while holding Ctrl, then press D

pub spec fn Mention.covers(self, mark: Mark) -> Bool { @start <= mark.start and mark.end <= @end }

pub spec fn are_apart(mentions: [Mention]) -> Bool {
  every later in 0..mentions.size {
    every earlier in 0..later { mentions[earlier].end <= mentions[later].start }
  }
}

pub spec fn Mention.is_kept_from(self, before: Mention) -> Bool {
  @start == before.start
    and @end == before.end
    and (if has_unknown(before.terms) { has_unknown(@terms) })
}

pub spec fn Mention.takes_in(self, part: Mention) -> Bool {
  @start <= part.start and part.end <= @end and (if has_unknown(part.terms) { has_unknown(@terms) })
}
