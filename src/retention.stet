// Marks for files that the law requires to be kept.
import glob
import unicode
import ./names

// `pattern` is a file or a folder below each snapshot's top. It may have * and ? in it.
pub data Mark { pattern: Text, reason: Text }

// A mark that missed its file would lose it for good, so this errs toward keeping. It ignores case
// and how an umlaut is encoded, and a * or ? in the pattern may also stand for itself.
fn Mark.covers(self, path: Str) -> Bool {
  (pattern, name) = (comparable(@pattern), comparable(path))
  wildcard = pattern.replace(`\`, `\\`)
  names.is_within(name, pattern)
    or glob.matches_wildcard(wildcard, name)
    or glob.matches_wildcard("{wildcard}/*", name)
}

fn comparable(path: Str) -> Text { unicode.nfc(unicode.fold_full(path)) }

// Returns why a file has to be kept, given all of its paths and its attribute user.retention.
pub fn reason_to_keep(paths: [Text], attribute: Text?, marks: [Mark]) -> Text? {
  claim (result is not none) == is_marked(paths, attribute, marks)

  for mark in marks {
    if paths.any(path => mark.covers(path)) { return mark.reason }
  }

  attribute
}

pub spec fn is_marked(paths: [Text], attribute: Text?, marks: [Mark]) -> Bool {
  attribute is not none or any mark in marks {
    any path in paths { mark.covers(path) }
  }
}
