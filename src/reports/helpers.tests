// The tests in this folder each run a script and check its report, with a file for each subject.
// Those that check an exit code run the real main, by the helpers in main.tests. The rest run just
// a session, by these.
import ../catalog { Catalog }
import ../script as scripts
import ../session { Session }

// Runs a script on an empty catalog, and returns what's reported, apart from the beginnings.
pub fn transcript(text: Str) -> Text {
  var session = Session.new(Catalog.new())
  for index, line in text.lines() {
    match scripts.parse_line(line) {
      :step(name, step) => session.submit(index + 1, name, step)
      :kill(name) => session.kill(index + 1, name)
      :status => session.report_status()
      :blank => {}
    }
  }

  session.close()
  (_, events) = session.take_results()
  events.filter(event => event.happening is not :began).map(event => event.line()).join("").trim()
}

const bulk_donates_dress = "bulk: begin\nbulk: put dress Autumn\nbulk: donate dress\n"

// Returns what's reported after a bulk edit has changed the dress and donated it.
pub fn after_donation(text: Str) -> Text {
  transcript(bulk_donates_dress + text).lines()[2..].join("\n")
}
