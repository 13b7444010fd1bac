// Words the JSON library's errors. Its paths have each name as the file spells it, escapes and all,
// and cut short if it's long.
import json
import unicode

// The whole path of the value that's wrong, as in speeds.Tür-CAN.
pub fn full_path(error: json.Error, source: [u8]) -> Text {
  unescaped(uncut_path(error, source) else error.path)
}

// Only a path's last name can be long. If that was cut, and so ends in three or more dots, this
// takes all of it from the source.
fn uncut_path(error: json.Error, source: [u8]) -> Text? {
  if not error.path.ends_with("...") { return none }
  name = try string_before(source, try error.offset)
  var last_step = error.path[..]
  loop {
    (kept, _) = unicode.split_suffix_where(last_step, char => char == '.')
    if name.starts_with(kept) { return "{error.path.trim_suffix(last_step)}{name}" }
    last_step = try last_step.cut('.').1
  }
}

// The last string before this offset, as it's spelled. Before a field's value, that's its name.
fn string_before(source: [u8], offset: Size) -> Str? {
  end = try source[..offset].find_last('"')
  for start in reverse 0..end {
    if source[start] == '"' and not source[..start].ends_with(`\`) {
      return source[start + 1..end].utf8()
    }
  }

  none
}

pub fn unescaped(path: Str) -> Text { json.unquote("\"{path}\"") else path }

pub fn message(path: Str, error: json.Error) -> Text {
  if path.is_empty() { "{error.reason}" } else { "\"{path}\": {error.reason}" }
}
