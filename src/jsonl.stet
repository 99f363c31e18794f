// Reads JSON Lines, and says which line a mistake is on.
import json

pub data BadLine { number: Int, reason: Text }

BadLine is Shown {
  fn text(self) -> Text { "line {@number}: {@reason}" }
}

// What's wrong with a line, if it isn't something that the JSON reader refuses.
pub data Mistake { reason: Text }

// Passes on each line that isn't blank, and stops at the first that `read` refuses.
pub fn for_each_line(json_lines: Str, read: fn(Str) fails json.Error | Mistake) fails BadLine {
  for index, line in json_lines.lines() {
    if line.is_blank() { continue }
    read(line) catch failure {
      reason = match failure {
        json.Error(error) => within_line(error)
        Mistake(mistake) => mistake.reason
      }

      fail BadLine { number: index + 1, reason }
    }
  }
}

// The JSON reader sees one line at a time, so its own count of lines would mislead. That begins its
// reason, which may follow the name of a field.
fn within_line(error: json.Error) -> Text {
  reason = "{error.reason}"
  "{error}".replace(reason, reason.trim_prefix("line 1: "))
}
