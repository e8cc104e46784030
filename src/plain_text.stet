// Evens out the ways that editors save text, for the diary, the table and the kits.

// Unicode's line endings, besides LF and CR. Note apps and word processors write some of them.
const rare_line_endings: List<Text> = ["\u{b}", "\u{c}", "\u{85}", "\u{2028}", "\u{2029}"]

// Ends each line in LF. If an ending were missed, the next line could pass for part of a comment or
// a tank's name. Also drops each byte-order mark, since files that were joined have several.
pub fn normalize(text: Str) -> Text {
  claim not result.has('\r')

  var plain = text.replace("\u{feff}", "").replace("\r\n", "\n")
  for ending in rare_line_endings { plain = plain.replace(ending, "\n") }
  plain.replace("\r", "\n")
}
