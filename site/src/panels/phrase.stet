// Shows text that may name strands. A browser would break a name such as H3–H4 at its dash, and a
// hidden character to stop that would go along when the name is copied.

pub view Phrase(text: Str) {
  for index, piece in pieces(text) key index {
    if is_name(piece) { <span class="ends">{piece}</span> } else { {piece} }
  }
}

fn is_name(word: Str) -> Bool { word.contains("–") }

// The names, and the runs of text around them.
fn pieces(text: Str) -> List<Text> {
  var found = List<Text>(), run = ""
  for index, word in text.split(' ').list() {
    if index > 0 { run.add(" ") }
    if is_name(word) { found.extend([replace(edit run, ""), Text(word)]) } else { run.add(word) }
  }

  found + [run]
}

expect pieces("Leave up: H3–H4, P1–P2 (no. 1).")
  == ["Leave up: ", "H3–H4,", " ", "P1–P2", " (no. 1)."]

test "no text is lost or added" (before: Text, after: Text) {
  text = "{before}–{after}"
  expect pieces(text).join("") == text
}
