// Makes sense of a failed call on a backup.
import io
import ./names

// Returns true if a call failed because its path leads to no folder, unless by a symbolic link.
pub fn is_absent(failure: io.Error) -> Bool { failure.reason is :missing | :not_folder | :link }

// Says why a call on `path` failed. The library's own message lacks the full path.
pub fn problem(path: Str, failure: io.Error) -> Text {
  reason = io.Error { path: "x", reason: failure.reason }.unquoted()
  "{names.show(path)}: {reason.trim_prefix("x: ")}"
}
