// What can be wrong with a setting, and how to tell the engineer.

import codec
import ./settings { Lack, Need }
import ./values { Type }

// `path` is the setting at fault. If it couldn't be printed as it was given, it's escaped.
pub data Complaint { path: Text, problem: Problem }

pub type Problem =
  // The schema has no such setting or list.
  | unknown
  // Its keys are missing or misplaced. This holds the right form.
  | wrong_form(Text)
  | bad_key(Type)
  | bad_value(Type)
  // It refers to a list, and its value is empty or has a closing bracket.
  | not_a_key
  | entry_has_value
  // The running settings have it twice.
  | repeated
  // It's required, and isn't set.
  | missing
  | needs(Need)

// This has at least one complaint.
pub data Refusal { complaints: List<Complaint> }

pub fn Complaint.about(path: [u8], take problem: Problem) -> Complaint {
  Complaint { path: printable(path), problem }
}

pub fn Complaint.of_lack(lack: Lack) -> Complaint {
  Complaint { path: lack.path, problem: :needs(lack.needs[0]) }
}

fn printable(path: [u8]) -> Text {
  if path.utf8() is some(text) and values.is_printable(text) {
    text
  } else {
    codec.escape_bytes(path)
  }
}

// Returns one line for the engineer, which begins with the path.
export fn Complaint.message(self) -> Text {
  reason = match @problem {
    :unknown => "there's no such setting"
    :wrong_form(form) => "it has to be written as {form}"
    :bad_key(kind) => "the key has to be {kind.description()}"
    :bad_value(kind) => "the value has to be {kind.description()}"
    :not_a_key => "the value has to be the key of an entry"
    :entry_has_value => "an entry takes no value"
    :repeated => "it's given twice"
    :missing => "it's required"
    :needs(need) if need.one_of.is_empty() => "it needs {need.path} to exist"
    :needs(need) =>
      "it needs {need.path} to be {need.one_of.map(value => value.word()).join(" or ")}"
  }

  "{@path}: {reason}"
}
