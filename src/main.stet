import cli
import error
import io
import streams
import system
import ./engine { Engine }
import ./script
import ./session { Session }
import ./store { Store }
import ./tally { Tally }

// Keeps a catalog of records in a folder, and runs scripts of transactions on it.
data Options { command: Command }

type Command =
  | run(folder: cli.File, Run)  // run a script, or standard input
  | show(folder: cli.File)      // print the committed records

data Run { script: cli.FileOrDash? }

Options is cli.Cli { command as "COMMAND" }
Run is cli.Cli { script as "SCRIPT" }

type BadLine { line_number: Int, mistake: script.SyntaxError }
type LostOutput { cause: io.Error }

// A script that's being run on a store.
unique type Runner { store: Store, session: Session, tally: Tally = Tally.new() }

// Changes and events only leave the session by `flush`, and only it writes to the store.
claim never uses Engine.take_unsaved except [Session.take_results]
claim never uses Session.take_results except [Runner.flush]
claim never uses Store.save except [Runner.flush]
claim never uses Store.compact_if_due except [Runner.flush]

fn print(text: Str) {
  io.write_stdout(text) catch cause { fail LostOutput { cause } }
}

// Saves what has been committed, and only then reports what has happened.
fn Runner.flush(edit self) {
  claim before print(_) {
    any Session.take_results(_) returned (changes, _) {
      changes.is_empty() or Store.save(_, changes) returned _
    }
  }

  claim Session.take_results.calls.size <= 1 and Store.save.calls.size <= 1
  claim before Store.save(_, saved) {
    any Session.take_results(_) returned (changes, _) { changes == saved }
  }

  // A checkpoint has no change that the log lacks.
  claim before Store.compact_if_due(_, _) { Store.save returned _ }

  var (changes, events) = @session.take_results()
  has_changes = not changes.is_empty()
  if has_changes { @store.save(changes) }

  for event in events { @tally.count(event) }
  print(events.map(event => event.line()).join(""))
  if has_changes { @store.compact_if_due(@session.engine.records.catalog) }
}

fn Runner.run_line(edit self, line_number: Int, text: [u8]) {
  line = script.parse_line(text) catch mistake { fail BadLine { line_number, mistake } }
  match take line {
    :blank => {}
    :step(name, step) => @session.submit(line_number, name, step)
    :kill(name) => @session.kill(line_number, name)
    :status => {
      @session.report_status()
      @flush()
      print(@tally.line())
    }
  }
}

// The lines that arrive together share one sync, and are answered before any more are awaited.
fn Runner.run_script(edit self, edit input: io.Reader) {
  var lines = streams.LineReader.new(system.no_limit)
  loop {
    chunk = input.next()
    is_last = chunk is none
    var unread: List<u8> = chunk else []
    while lines.next_from_buffer(edit unread, is_last) catch _ { panic("lines have no limit") } {
      @run_line(lines.number, lines.line())
    }

    if is_last { return }
    @flush()
  }
}

fn Runner.close(edit self) {
  @session.close()
  @flush()
  print(@tally.line())
}

fn run(folder: Path, script_path: Path?) -> u8 {
  var input = io.reader_or_stdin(script_path)
  (opened, catalog) = store.open(folder)
  var runner = Runner { store: opened, session: Session.new(catalog) }
  runner.run_script(edit input) catch e {
    if e is BadLine(_) | io.Error(_) { runner.close() }
    fail e
  }

  runner.close()
  if runner.tally.has_setbacks { 1 } else { 0 }
}

fn show(folder: Path) -> u8 {
  catalog = store.read_catalog(folder)
  print(catalog.values.keys().sorted().map(key => "{key} = {catalog.values[key]}\n").join(""))
  0
}

fn dispatch(command: Command) -> u8 {
  match command {
    :run(folder, options) =>
      run(folder.path(), if options.script is some(file) { file.path() } else { none })
    :show(folder) => show(folder.path())
  }
}

fn main() -> u8 {
  options = cli.read<Options>("wake") catch e { return cli.report(e) }
  dispatch(options.command) catch e {
    match e {
      BadLine(bad) =>
        io.report(2, "wake: line {bad.line_number}: {system.unquoted_line(bad.mistake.message)}")
      io.Error(cause) => io.report(2, "wake: can't read the script: {cause}")
      error.Error(cause) => io.report(3, "wake: can't use the store: {cause}")
      LostOutput(lost) => io.report(3, "wake: output was lost: {lost.cause}")
    }
  }
}
