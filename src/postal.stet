// Matches words to the patterns of postal codes, in which 9 is a digit and A is a letter.
import ./words { Words }

pub fn starts_with_code(patterns: [Words], line: [Text]) -> Bool {
  patterns.any(pattern => {
    [pattern.size, 1].any(count => as_code(line.first_items(count).join(""), pattern) is not none)
  })
}

// Returns the code, spaced as its pattern is. `typed` has no spaces.
pub fn as_code(typed: Str, pattern: [Text]) -> Text? {
  var rest = typed, code = ""
  for wanted in pattern.join(" ").chars {
    found = if wanted == ' ' { ' ' } else { try rest.next_char() }
    is_match = match wanted {
      '9' => found is '0'..='9'
      'A' => found is 'A'..='Z'
      else => found == wanted
    }

    if not is_match { return none }
    code.push_char(found)
  }

  if rest.is_empty() { code } else { none }
}
