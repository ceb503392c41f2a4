// sunrise-drafter [--catalog FILE]
//
// Asks its questions on standard error, and prints only the approved text on standard output.
import cli
import io
import screen_io
import system
import terminal
import ./ask
import ./catalog
import ./interview
import ./notice

// Drafts a notice's daily schedule from sunrise, sunset and UTC clock times.
data Options {
  catalog: cli.File?,  // use these aerodromes: a CSV file with code, name, latitude and longitude
}

Options is cli.Cli { catalog as "--catalog FILE" }

const program = "sunrise-drafter"

fn load_catalog(file: cli.File?) -> catalog.Catalog {
  named = file else return catalog.parse(catalog.built_in)
  catalog.parse(io.read_text(named.path()))
}

fn stop(exit_code: u8, message: Str) -> u8 {
  io.report(exit_code, "{system.unquoted_line("{program}: {message}")}")
}

fn main() -> u8 {
  // What's printed is the text of the draft that was approved.
  claim before io.write_stdout(printed) {
    any interview.run(_, _) returned draft {
      any notice.text(given) returned text { given == draft and printed == text.bytes }
    }
  }

  // It's printed once at most, and always before a success other than --help's.
  claim io.write_stdout.calls.size <= 1
  claim if result == 0 { io.write_stdout returned _ or cli.report called }

  // Nothing else prints. The line editor could, but is only used if it can draw on standard error.
  claim never uses Stdout except [
    io.write_stdout,
    cli.read,
    cli.report,
    terminal.prompt,
    screen_io.ScreenIo,
  ]

  options = cli.read<Options>(program) catch e { return cli.report(e) }
  aerodromes = load_catalog(options.catalog) catch e {
    return match e {
      io.Error(error) => stop(2, "can't read the catalog: {error}")
      catalog.BadCatalog(bad) => stop(2, "can't use the catalog: {bad.message}")
    }
  }

  var asker = ask.Asker.new()
  approved = interview.run(edit asker, aerodromes) catch e {
    return match e {
      ask.Abandoned(_) => stop(1, "stopped with no schedule printed")
      interview.NotShown(lost) => stop(3, "can't show the table: {lost.reason}")
      io.Error(error) => stop(2, "can't read the answer: {error}")
      system.FsError(error) => stop(2, "can't use the terminal: {error}")
    }
  }

  io.write_stdout(notice.text(approved)) catch e { return stop(3, "the text is incomplete: {e}") }

  0
}
