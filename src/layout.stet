// Lays paragraphs out as whole lines for a terminal.
import printf
import unicode
import unicode/wrapping

const width = 78

// Wraps each paragraph, and puts a blank line after it. One that begins with "- " is an item in a
// list, and follows the one before it directly. Paragraphs may quote the player, so control
// characters are replaced.
pub fn lay_out(paragraphs: [Text]) -> Text {
  var page = ""
  for at, paragraph in paragraphs {
    text = printf.replace_control_chars(paragraph.words().list().join(" "))
    if text.strip_prefix("- ") is some(item) {
      page.add("- {wrap(item, width - 2).join("\n  ")}\n")
    } else {
      page.add("{wrap(text, width).join("\n")}\n")
    }

    if not (paragraphs.get(at + 1) is some(next)
        and next.starts_with("- ")
        and leads_to_item(text)) {
      page.add("\n")
    }
  }

  page
}

// Returns a list under its heading, or nothing if it has no items.
pub fn section(heading: Text, items: List<Text>) -> List<Text> {
  if items.is_empty() { [] } else { [heading] + items }
}

fn leads_to_item(text: Str) -> Bool { text.starts_with("- ") or text.ends_with(":") }

fn wrap(text: Str, columns: Int) -> List<Text> {
  wrapping.at_spaces(text, F64(columns), word => F64(unicode.display_width(word)))
}

expect lay_out([]) == ""

expect lay_out(["One\ntwo.", "List:", "- a", "- b", "End"])
  == "One two.\n\nList:\n- a\n- b\n\nEnd\n\n"

expect lay_out(["- " + "word ".repeat(16)]) == "-" + " word".repeat(15) + "\n  word\n\n"
expect lay_out(["a\u{1b}[2J"]) == "a\u{fffd}[2J\n\n"
