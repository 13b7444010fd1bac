// Words the JSON library's errors. Its paths have each name as the file spells it, escapes and all,
// and cut short if it's long.
import json
import unicode
import ./input { Mistake }

// A message begins with its file's prefix. A path that begins with `whole_under` is given whole.
// Any other is given as a log would have it, without a name that only the file has.
pub table File | prefix: Str         | whole_under: Str {
  listing      | ""                  | "speeds."
  campaign     | "in the campaign: " | ""
}

pub fn mistake(file: File, error: json.Error, source: [u8]) -> Mistake {
  whole = unescaped(uncut_path(error, source) else error.path)
  path = if whole.starts_with(file.whole_under) { whole } else { unescaped(error.logged_path()) }
  place = if path.is_empty() { "" } else { "\"{path}\": " }
  Mistake { message: "{file.prefix}{place}{error.reason}" }
}

fn unescaped(path: Str) -> Text { json.unquote("\"{path}\"") else path }

// Only a path's last name can be long. If that was cut, this takes all of it from the source.
fn uncut_path(error: json.Error, source: [u8]) -> Text? {
  if not error.path.ends_with("...") { return none }
  with_whole_name(error.path, try string_before(source, try error.offset))
}

// The library cuts a long name, and then a path that's still long, and each time adds three dots.
// The name may have dots of its own, so this tries each dot in turn as the one that comes before
// it.
fn with_whole_name(cut_path: Str, name: Str) -> Text? {
  var ending = cut_path
  loop {
    (kept, _) = unicode.split_suffix_where(ending, char => char == '.')
    if name.starts_with(kept) { return "{cut_path.trim_suffix(ending)}{name}" }
    ending = try ending.cut('.').1
  }
}

// Real names are cut only after about 100 bytes. The last of these paths was cut twice.
test with_whole_name {
  "speeds.Body C...", "Body CAN"            => "speeds.Body CAN"
  "speeds.LIN 2.1 re...", "LIN 2.1 rear"    => "speeds.LIN 2.1 rear"
  "updates[0].delay i.....", "delay in sec" => "updates[0].delay in sec"
}

// The last string before this offset, as it's spelled. Before a field's value, that's its name.
fn string_before(source: [u8], offset: Size) -> Str? {
  end = try source[..offset].find_last('"')
  for start in reverse 0..end {
    if source[start] == '"' and not source[..start].ends_with(`\`) {
      return source[start + 1..end].utf8()
    }
  }

  none
}
