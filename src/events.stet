// What happens in a run, and the lines that report it.
import ./engine { ObstacleKind }

// Why a step was refused.
pub type Refusal =
  | not_open
  | already_begun
  | held
  | donated(key: Text)
  | donated_part(group: Text)
  | not_used(key: Text)
  | nothing_to_undo

pub type AbortCause = asked | killed | deadlock | script_ended | donor_aborted(donor: Text)

// For what's outside a wake and was listed or swept, or is about to be, the key is its group.
pub data WaitReason { blocker: Text, key: Text, kind: ObstacleKind }

// Where an unfinished transaction stands.
pub data Status {
  is_held: Bool,
  wait_reasons: List<WaitReason>,
  donors: List<Text>,
  followers: List<Text>,
  records: Int,
  donated: Int,
}

pub type Happening =
  | began
  | saw(key: Text, value: Text?)
  | wrote(key: Text, value: Text?)
  | restored(key: Text, value: Text?)
  | donated(key: Text)
  | listed(group: Text, records: Int)
  | swept(group: Text, records: Int, is_finished: Bool)
  | waits(List<WaitReason>)
  | entered(donors: List<Text>, has_waited: Bool)
  | held(donors: List<Text>)
  | committed
  | aborted(AbortCause)
  | refused(line_number: Int, Refusal)
  | status(Status)

// The label is a transaction's, or just the name if a line was refused for want of one.
pub data Event { label: Text, happening: Happening }

fn Refusal.describe(self) -> Text {
  match self {
    :not_open => "it isn't open"
    :already_begun => "it has already begun"
    :held => "its commit is held"
    :donated(key) => "it has donated {key}"
    :donated_part(group) => "it has donated part of {group}"
    :not_used(key) => "it can't donate {key}, which it hasn't used"
    :nothing_to_undo => "it has nothing to undo"
  }
}

fn AbortCause.describe(self) -> Text {
  match self {
    :asked => "as asked"
    :killed => "because it was killed"
    :deadlock => "to break a deadlock"
    :script_ended => "because the script ended"
    :donor_aborted(donor) => "because it was in the wake of {donor}"
  }
}

fn WaitReason.describe(self) -> Text {
  match @kind {
    :locked => "{@key} is locked by {@blocker}"
    :outside_wake => "{@key} is outside the wake of {@blocker}"
    :wanted_first => "{@key} is wanted first by {@blocker}"
  }
}

fn Status.describe(self) -> Text {
  state = if @is_held { "held" } else if @wait_reasons.is_empty() { "open" } else { "waiting" }
  var parts: List<Text> = [
    "is {state}",
    "has donated {@donated} of {@records.with_noun("record", "records")}",
  ]
  if not @donors.is_empty() { parts.push("in the wake of {@donors.join(", ")}") }
  if not @followers.is_empty() { parts.push("followed by {@followers.join(", ")}") }
  (parts + @wait_reasons.map(reason => reason.describe())).join("; ")
}

// The number has no commas, like a sweep's COUNT and the totals.
fn count_of(records: Int) -> Text {
  if records == 1 { "1 record" } else { "{records} records" }
}

fn Happening.describe(self) -> Text {
  match self {
    :began => "began"
    :saw(key, some(value)) => "read {key} = {value}"
    :saw(key, none) => "found no {key}"
    :wrote(key, some(value)) => "wrote {key} = {value}"
    :wrote(key, none) => "deleted {key}"
    :restored(key, some(value)) => "restored {key} = {value}"
    :restored(key, none) => "restored {key} as missing"
    :donated(key) => "donated {key}"
    :listed(group, records) => "listed {group}: {count_of(records)}"
    :swept(group, records, is_finished) => {
      ending = if is_finished { ", finished" } else { "" }
      "swept {group}: {count_of(records)}{ending}"
    }
    :waits(reasons) => "waits: {reasons.map(reason => reason.describe()).join("; ")}"
    :entered(donors, has_waited) => {
      saving = if has_waited { "cutting its wait short" } else { "avoiding a wait" }
      "entered the wake of {donors.join(", ")}, {saving}"
    }
    :held(donors) => "held for {donors.join(", ")}"
    :committed => "committed"
    :aborted(cause) => "aborted, {cause.describe()}"
    :refused(line_number, refusal) => "line {line_number} refused: {refusal.describe()}"
    :status(status) => status.describe()
  }
}

pub fn Event.line(self) -> Text { "{@label}: {@happening.describe()}\n" }
