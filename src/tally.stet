// The totals that end a run's report.
import ./events { Event }

pub type Tally {
  committed: Int = 0,
  aborted: Int = 0,
  held: Int = 0,
  refused: Int = 0,
  waits: Int = 0,
  waits_cut_short: Int = 0,
  waits_avoided: Int = 0,
  pub readonly has_setbacks: Bool = false,  // Whether something that was asked for wasn't done.
}

pub fn Tally.new() -> Tally { Tally {} }

// Without donations, a transaction would wait at the first step that comes after a donor's, and the
// donor would be gone by its next. So it's entering a wake that saves a wait, and not each step.
pub fn Tally.count(edit self, event: Event) {
  match event.happening {
    :committed => @committed += 1
    :aborted(cause) => {
      @aborted += 1
      if cause is not :asked | :killed { @has_setbacks = true }
    }
    :held(_) => @held += 1
    :refused(_, _) => {
      @refused += 1
      @has_setbacks = true
    }
    :waits(_) => @waits += 1
    :entered(_, has_waited) => if has_waited { @waits_cut_short += 1 } else { @waits_avoided += 1 }
    :began
      | :saw(_, _)
      | :wrote(_, _)
      | :restored(_, _)
      | :donated(_)
      | :listed(_, _)
      | :swept(_, _, _)
      | :status(_) => {}
  }
}

pub fn Tally.line(self) -> Text {
  "-- committed {@committed}, aborted {@aborted}, commits held {@held}, steps refused {@refused}, "
    + "waits {@waits} ({@waits_cut_short} cut short), waits avoided {@waits_avoided}\n"
}
