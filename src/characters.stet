// The characters that several modules look for.

pub const byte_order_mark = "\u{feff}"

pub const plus_signs: List<Text> = ["+", "＋"]

// A hyphen-minus, an en dash, a minus sign, U+2010's hyphen and U+2011's, which doesn't break. They
// join keys as a plus sign does, but prose has them too, so they need more around them to count.
pub const dashes: List<Text> = ["-", "–", "−", "‐", "‑"]

// These brackets may hold a remark or several marks, so it matters how they nest.
pub fn opens_group(char: Char) -> Bool { char is '(' | '[' | '{' | '（' }
pub fn closes_group(char: Char) -> Bool { char is ')' | ']' | '}' | '）' }

// The others, like quotation marks, only stand around the name of a key.
pub fn is_opener(char: Char) -> Bool {
  opens_group(char) or char is '<' | '「' | '【' or is_quotation_mark(char)
}

pub fn is_closer(char: Char) -> Bool {
  closes_group(char) or char is '>' | '」' | '】' or is_quotation_mark(char)
}

// Which of a pair comes first depends on the language.
fn is_quotation_mark(char: Char) -> Bool {
  char is '"' | '\'' | '“' | '”' | '„' | '‘' | '’' | '‚' | '«' | '»' | '‹' | '›'
}
