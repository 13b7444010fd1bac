// Words the JSON library's errors. Its paths have each name as the file spells it, escapes and all,
// and cut short if it's long.
import json

// The whole path of the value that's wrong, as in speeds.Tür-CAN.
pub fn full_path(error: json.Error, source: [u8]) -> Text {
  unescaped(uncut_path(error, source) else error.path)
}

// Only a path's last name can be long. If that was cut, this takes all of it from the source.
fn uncut_path(error: json.Error, source: [u8]) -> Text? {
  kept = try error.path.strip_suffix("...")
  name = try string_before(source, try error.offset)
  var last_step = kept
  while not name.starts_with(last_step) { last_step = try last_step.cut('.').1 }
  "{kept}{name[last_step.size..]}"
}

// The last string before this offset, as it's spelled. Before a field's value, that's its name.
fn string_before(source: [u8], offset: Size) -> Str? {
  end = try source[..offset].find_last('"')
  for start in reverse 0..end {
    if source[start] == '"' and not source[..start].ends_with(`\`) {
      return source[start + 1..end].utf8()
    }
  }

  none
}

pub fn unescaped(path: Str) -> Text { json.unquote("\"{path}\"") else path }

pub fn message(path: Str, error: json.Error) -> Text {
  if path.is_empty() { "{error.reason}" } else { "\"{path}\": {error.reason}" }
}
