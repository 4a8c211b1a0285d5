// Finds digits that are listed as choices, as in "Ctrl+1, 2, or 3". Any other comma between two
// digits begins the next combination of a sequence.
import ./cutting { cut_piece, strip_phrase }

// Returns where each comma is that stands for "or". The text has to be single-spaced.
pub fn find_commas(text: Str) -> Set<Size> {
  var commas = Set<Size>(), rest = text
  if not text.has(',') { return commas }
  while not rest.is_empty() {
    (piece, after) = cut_piece(rest)
    rest = after
    if not is_digit(piece) { continue }

    // In "1 or 2, 3 or 4", the comma is between two choices.
    after_choice = skip_digits([" or ", "/", " / "], after)
    rest = skip_digits([", ", ","], after_choice)
    if after_choice.size < after.size or after_digit([" or ", ", or "], rest) is none { continue }
    for at in text.size - after.size..text.size - rest.size {
      if text[at] == ',' { commas.add(at) }
    }
  }

  commas
}

// Goes past each digit that comes after one of the `links`.
fn skip_digits(links: [Text], text: Str) -> Str {
  from text, links

  var rest = text
  while after_digit(links, rest) is some(next) { rest = next }
  rest
}

// If the text begins with one of the `links` and then a digit, returns what follows that.
fn after_digit(links: [Text], text: Str) -> Str? {
  from text, links

  for link in links {
    (piece, after) = cut_piece(strip_phrase(text, link) else continue)
    if is_digit(piece) { return after }
  }

  none
}

fn is_digit(piece: Str) -> Bool { piece.bytes is ['0'..='9'] }
