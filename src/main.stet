// The command that drives the library: it reads a job as JSON, and prints the amended orders.
import cli
import io
import json
import system
import ./amendment
import ./job { Job }
import ./report

// Amends translators' purchase orders and deadlines after a source document is revised.
data Options {
  file: cli.FileOrDash?,  // the job, as JSON (standard input if it's left out)
  as_json: Bool,          // print the orders as JSON, with every passage
}

Options is cli.Cli { file as "JOB", as_json as "--json" }

// Prints the message on standard error, with any control characters escaped, and returns the code.
fn report_error(exit_code: u8, message: Str) -> u8 {
  io.report(exit_code, "amend: {system.unquoted_line(message)}")
}

fn main() -> u8 {
  options = cli.read<Options>("amend") catch e { return cli.report(e) }
  input = io.reader_or_stdin(options.file?.path()).read_all() catch e {
    return report_error(2, "{e}")
  }

  // Reading is strict, because a misspelled "finished" would otherwise credit work that was done.
  supplied = json.decode_strict<Job>(input) catch e { return report_error(1, "{e}") }
  amended = amendment.amend(supplied) catch e { return report_error(1, "{e}") }

  output = if options.as_json {
    "{json.pretty(json.encode(amended))}\n"
  } else {
    report.text(amended)
  }

  io.with_stdout(add => add(output)) catch e {
    return report_error(3, "the output is incomplete: {e}")
  }

  0
}
