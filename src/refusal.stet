// Why a command was refused. A command that's refused changes nothing.

pub type Refusal = unknown_command | usage(form: Text) | bad_value(expected: Text) | full(of: Text)

// The words that follow "ERR": a code for programs, and then an explanation for people.
pub fn Refusal.explanation(self) -> Text {
  match self {
    :unknown_command => "unknown-command try help"
    :usage(form) => "usage {form}"
    :bad_value(expected) => "bad-value expected {expected}"
    :full(what) => "full there is no room for more {what}"
  }
}
