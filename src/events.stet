// What happens in a run, and the lines that report it.

// Why a step was refused.
pub type Refusal = not_open | already_begun

pub type AbortCause = asked | deadlock | script_ended

pub type Happening =
  | began
  | saw(key: Text, value: Text?)
  | wrote(key: Text, value: Text?)
  | waits(key: Text, blockers: List<Text>)
  | committed
  | aborted(AbortCause)
  | refused(line_number: Int, Refusal)

pub data Event { name: Text, happening: Happening }

// Whether something that the script asked for wasn't done.
pub fn Event.is_setback(self) -> Bool {
  match @happening {
    :refused(_, _) => true
    :aborted(cause) => cause is not :asked
    else => false
  }
}

fn Refusal.describe(self) -> Text {
  match self {
    :not_open => "it isn't open"
    :already_begun => "it has already begun"
  }
}

fn AbortCause.describe(self) -> Text {
  match self {
    :asked => "as asked"
    :deadlock => "to break a deadlock"
    :script_ended => "because the script ended"
  }
}

fn Happening.describe(self) -> Text {
  match self {
    :began => "began"
    :saw(key, some(value)) => "read {key} = {value}"
    :saw(key, none) => "found no {key}"
    :wrote(key, some(value)) => "wrote {key} = {value}"
    :wrote(key, none) => "deleted {key}"
    :waits(key, blockers) => "waits for {blockers.join(", ")} to let go of {key}"
    :committed => "committed"
    :aborted(cause) => "aborted, {cause.describe()}"
    :refused(line_number, refusal) => "line {line_number} refused: {refusal.describe()}"
  }
}

pub fn Event.line(self) -> Text { "{@name}: {@happening.describe()}\n" }
