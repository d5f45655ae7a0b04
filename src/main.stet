// fair-shares FILE
//
// Reads a chamber's parties, committees and promises, and prints the exact shares, the old table,
// the new one and the exchanges between them.
import cli
import glue
import io
import ./chamber { Chamber }
import ./refusal
import ./report
import ./rounding
import ./terms { Terms, WrongFigures }

// Rounds each party's share of each committee, across all the committees at once.
data Options {
  file: cli.File,  // the parties, committees and promised places, in JSON
}

Options is cli.Cli { file as "FILE" }

// All that's published is the report on a new table that has been made and checked.
claim before io.write_stdout(text) {
  any report.comparison(_, _) returned made { made.bytes == text }
}

claim before report.comparison(agreed, table) { rounding.new_table(agreed) returned table }
claim never uses Stdout except [io.write_stdout, cli.read, cli.report]  // cli prints the help.

fn main() -> u8 {
  options = cli.read<Options>("fair-shares") catch e { return cli.report(e) }
  text = io.read(options.file.path()) catch e { return io.report(2, "fair-shares: {e}") }
  house = Chamber.read(text) catch e { return io.report(2, "fair-shares: {options.file}: {e}") }
  agreed = Terms.ask_old_module(house) catch e {
    return match e {
      glue.LibraryError(error) => io.report(4, "fair-shares: the old module failed: {error}")
      WrongFigures(wrong) => io.report(4, "fair-shares: the old module is wrong: {wrong.message}")
    }
  }

  table = rounding.new_table(agreed) catch obstacle {
    io.print_error("fair-shares: {refusal.explain(agreed, obstacle)}")
    return 1
  }

  io.write_stdout(report.comparison(agreed, table)) catch e {
    return io.report(3, "fair-shares: the output is incomplete: {e}")
  }

  0
}
