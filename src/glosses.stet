// Reads what manuals add after a key's name, as in "Windows logo key" and "Plus sign (+)".
import ./cutting { cut_piece, strip_phrase }
import ./keys { Name }

// Goes past any nouns, and then another spelling of the same key in parentheses.
pub fn skip(text: Str, name: Name) -> Str {
  from text

  var rest = text
  for noun in [" logo", " sign", " key"] { rest = strip_phrase(rest, noun) else rest }
  (gloss, after) = cut_parenthesis(rest) else return rest
  if keys.find(gloss)?.meaning == name.meaning { after } else { rest }
}

// Cuts off a space and one piece in parentheses. That piece keeps any spaces around it, and may be
// a parenthesis itself.
pub fn cut_parenthesis(text: Str) -> (Str, Str)? {
  inside = try text.strip_prefix(" (")
  rest = cut_piece(inside.trim_start()).1.trim_start()
  (inside.trim_suffix(rest), try rest.strip_prefix(")"))
}
