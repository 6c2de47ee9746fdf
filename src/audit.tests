// Runs random scripts, and judges each event by the rules in NOTES.md. The auditor is slow and
// plain: it keeps every conflict that there has ever been, and uses none of the engine's code.
import random
import ./catalog { Catalog }
import ./events { Event }
import ./script { Action, Step }
import ./session { Session }

type Stage = open | held | committed | aborted

// What the auditor knows of one transaction.
data Account {
  stage: Stage = :open,
  to_do: Deque<(Int, Step)> = Deque(),     // Its lines that haven't been answered.
  done: List<(Text, Action, Text?)> = [],  // Each access, with the value that was reported.
  donated: Set<Text> = Set(),
  comes_after: Set<Text> = Set(),  // Those whose earlier accesses conflict with its own.
}

data Auditor {
  accounts: Map<Text, Account> = Map(),
  serial: Map<Text, Text> = Map(),  // What running the commits one at a time gives.
  saved: Map<Text, Text> = Map(),   // What the changes for the store add up to.
  most_wakes: Int = 0,
}

fn Auditor.is_unfinished(self, name: Str) -> Bool { @accounts[name].stage is :open | :held }

fn Auditor.conflicts(self, name: Str, key: Str, action: Action) -> List<Text> {
  @accounts.keys().filter(other => {
    other != name and @is_unfinished(other) and @accounts[other].done.any(((used, earlier, _)) => {
      used == key and (action is not :get or earlier is not :get)
    })
  })
}

// Returns these transactions and all that they come after, apart from any that have committed.
fn Auditor.ancestors(self, names: [Text]) -> List<Text> {
  var found = List<Text>(), left = copy names
  while left.pop() is some(name) {
    if found.has(name) or @accounts[name].stage is :committed { continue }
    found.push(name)
    left.append(@accounts[name].comes_after.keys())
  }

  found
}

// Returns the open transactions that this access would come after.
fn Auditor.donors(self, name: Str, key: Str, action: Action) -> List<Text> {
  earlier = @accounts[name].comes_after.keys() + @conflicts(name, key, action)
  @ancestors(earlier).filter(other => @accounts[other].stage is :open)
}

// Rule 2: each of those has donated everything that the transaction has used, and this record too.
fn Auditor.allows(self, name: Str, key: Str, action: Action) -> Bool {
  @donors(name, key, action).all(donor => {
    wake = @accounts[donor].donated
    wake.has(key) and @accounts[name].done.all(((used, _, _)) => wake.has(used))
  })
}

fn Auditor.access(edit self, name: Str, step: Step, reported_key: Str, value: Text?) {
  :access(key, action) = step else panic("{name} made an access that it didn't ask for")
  expect key == reported_key and @accounts[name].stage is :open
  expect not @accounts[name].donated.has(key)  // Rule 3
  expect @allows(name, key, action)
  @most_wakes = max(@most_wakes, @donors(name, key, action).size)

  earlier = @conflicts(name, key, action)
  @accounts[name].comes_after.extend(earlier)
  @accounts[name].done.push((key, action, value))

  // Rule 1, even if it will abort: nobody is both before and after another.
  expect not @ancestors(@accounts[name].comes_after.keys()).has(name)
}

fn Auditor.commit(edit self, name: Str) {
  expect @accounts[name].comes_after.all(other => @accounts[other].stage is :committed)  // Rule 4
  @accounts[name].stage = :committed

  // Rule 1: it saw and wrote just what it would have if it had run alone, now.
  for (key, action, reported) in @accounts[name].done {
    match action {
      :get => {}
      :put(text) => @serial[key] = text
      :append(words) => @serial[key] = if @serial.has(key) {
        "{@serial[key]} {words}"
      } else {
        words
      }
      :delete => { @serial.swap_remove(key) }
    }

    expect reported == @serial.get(key)
  }
}

fn Auditor.next_step(edit self, name: Str) -> Step {
  (_, step) = @accounts[name].to_do.pop_front() else panic("{name} did more than it asked to")
  step
}

fn Auditor.is_refusable(self, name: Str, step: Step) -> Bool {
  account = @accounts[name]
  account.stage is not :open or match step {
    :access(key, _) => account.donated.has(key)
    :donate(key) => account.donated.has(key) or account.done.all(((used, _, _)) => used != key)
    else => false
  }
}

fn Auditor.observe(edit self, event: Event) {
  name = event.name
  match event.happening {
    :began => expect @next_step(name) == :begin
    :saw(key, value) | :wrote(key, value) => {
      step = @next_step(name)
      @access(name, step, key, value)
    }
    :donated(key) => {
      expect @next_step(name) == :donate(key)
      @accounts[name].donated.add(key)
    }
    :held(_) => {
      expect @next_step(name) == :commit
      @accounts[name].stage = :held
    }
    :committed => {
      if @accounts[name].stage is not :held { expect @next_step(name) == :commit }
      @commit(name)
    }
    :aborted(cause) => {
      if cause is :asked { expect @next_step(name) == :abort }
      if cause is :donor_aborted(donor) {
        expect @accounts[donor].stage is :aborted and @ancestors([name]).has(donor)
      }

      expect cause is not :script_ended  // Rule 7, since every transaction here asks to end.
      @accounts[name].stage = :aborted
    }
    :refused(line_number, _) => {
      is_kill = @accounts[name].to_do.first()?.0 != line_number
      step = if is_kill { Step.abort } else { @next_step(name) }
      expect @is_refusable(name, step)
    }
    :waits(_) | :entered(_, _) | :status(_) => {}
  }
}

fn Auditor.has_waiting_writer(self, key: Str) -> Bool {
  @accounts.any((_, account) => {
    account.to_do.first() is some((_, :access(wanted, action)))
      and wanted == key
      and action is not :get
  })
}

// Checks all that a line of the script has led to.
fn Auditor.review(edit self, edit session: Session) {
  (changes, happened) = session.take_results()
  for event in happened { @observe(event) }
  for change in changes {
    if change.value is some(value) {
      @saved[change.key] = value
    } else {
      @saved.swap_remove(change.key)
    }
  }

  expect @saved == @serial and session.engine.catalog.values == @serial
  for name, account in @accounts {
    if @is_unfinished(name) {
      earlier = @ancestors(account.comes_after.keys()).map(other => @accounts[other].stage)
      expect not earlier.has(:aborted)  // Rule 5
      if account.stage is :held { expect earlier.has(:open) }
    }

    // Nobody waits without a reason.
    if account.to_do.first() is some((_, step)) {
      :access(key, action) = step else panic("{name} is stuck at a step that needs no lock")
      expect not @allows(name, key, action) or (action is :get and @has_waiting_writer(key))
    }
  }
}

// Returns a transaction's steps. Most donate, and a few make mistakes.
fn random_steps(edit rng: random.Rng, name: Str, keys: [Str]) -> Deque<Step> {
  var steps = Deque.of([Step.begin])
  donation_chance = [0.0, 0.6, 1.0][rng.below(3)]
  for at, key in rng.sample(keys, 1 + rng.below(keys.size)) {
    for _ in 0..=rng.below(2) {
      word = "{name}.{at}"
      actions: List<Action> = [:get, :get, :get, :append(word), :append(word), :put(word), :delete]
      steps.push_back(:access(key, actions[rng.below(actions.size)]))
    }

    if rng.chance(donation_chance) { steps.push_back(:donate(key)) }
    other = keys[rng.below(keys.size)]
    if rng.chance(0.1) { steps.push_back(:donate(other)) }
    if rng.chance(0.1) { steps.push_back(:access(other, :get)) }
  }

  steps.push_back(if rng.chance(0.85) { :commit } else { :abort })
  steps
}

// Audits one script, and returns the most wakes that any of its transactions was in at once.
fn audit(seed: Int) -> Int {
  var rng = random.new(seed), auditor = Auditor {}, session = Session.new(Catalog.new())
  keys = ["coat", "dress", "hat", "scarf"][..1 + rng.below(4)]
  var plans = List<(Text, Deque<Step>)>()
  for number in 0..2 + rng.below(7) {
    plans.push(("t{number}", random_steps(edit rng, "t{number}", keys)))
  }

  var line_number = 0
  while not plans.is_empty() {
    at = rng.below(plans.size)
    name = copy plans[at].0
    for _ in 0..=rng.below(5) {
      // Putting off the last step keeps wakes open for others to enter.
      if plans[at].1.size == 1 and rng.chance(0.7) { break }
      step = plans[at].1.pop_front() else break
      line_number += 1
      auditor.accounts.get_or_insert(name, Account {}).to_do.push_back((line_number, step))
      session.submit(line_number, name, step)
      auditor.review(edit session)
    }

    if plans[at].1.is_empty() { _ = plans.remove(at) }
    if rng.chance(0.02) {
      line_number += 1
      session.kill(line_number, name)
      auditor.review(edit session)
    }
  }

  session.close()
  auditor.review(edit session)
  auditor.most_wakes
}

test "random scripts keep every rule" (seed: u32) { _ = audit(seed) }

test "so do these, which include wakes that overlap three deep" {
  set_time_limit(120s)
  expect List.filled_by(2000, seed => audit(seed)).count(wakes => wakes >= 3) >= 20
}
