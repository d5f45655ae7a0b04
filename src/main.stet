// fair-shares FILE
//
// Reads a chamber's parties, committees, promises and government, and which committees already sit.
// Prints the exact shares, the old table, the new one, the sitting committees, the exchanges
// between the tables and the government's majorities, or else says why there can be no new table.
import cli
import glue
import io
import ./blame
import ./majorities { is_best }
import ./obstacle { Obstacle }
import ./reader { is_read_from, read_chamber }
import ./refusal
import ./report
import ./rounding { Setback, is_setback }
import ./rules { is_possible_with }
import ./terms { Terms, WrongFigures, is_from_old_module }

// Rounds each party's share of each committee, across all the committees at once.
data Options {
  file: cli.File,  // the parties, committees, promised places and government, in JSON
}

Options is cli.Cli { file as "FILE" }

// All that's published is the report on a new table that has been made and checked.
claim before io.write_stdout(text) {
  any report.comparison(_, _, _) returned made { made.bytes == text }
}

claim before report.comparison(agreed, table, closest) {
  rounding.new_table(agreed) returned closest
    and majorities.best_table(agreed, closest) returned some(table)
}

claim before report.comparison(agreed, table, _) {
  is_what_was_asked(agreed) and is_best(agreed, table)
}

// Nobody loses a place on a committee that has started work.
claim before report.comparison(agreed, table, _) {
  every c, committee in agreed.chamber.committees {
    if committee.sitting { table[c] == (committee.appointed else agreed.old_table[c]) }
  }
}

claim never uses Stdout except [io.write_stdout, cli.read, cli.report]  // cli prints the help.
claim never uses Exit except [cli.read]  // So main's result is the exit code, but for the help.

// "No new table" is only said when there's none.
claim before blame.assign(agreed, _) { is_what_was_asked(agreed) and must_refuse(agreed) }

claim before refusal.explain(blamed) {
  any blame.assign(_, _) returned assigned { identical(blamed, assigned) }
}

claim before io.print_error(text) {
  any refusal.explain(_) returned why { text == "fair-shares: {why}" }
}

// A refusal's reason and its promises are those of an obstacle that has been checked.
claim before refusal.reason(terms, found) { Obstacle.blocks(found, terms) returned true }
claim before Obstacle.promises(found, terms) { Obstacle.blocks(found, terms) returned true }

// The terms are the chamber in the file that was named, with the old module's figures for it.
spec fn is_what_was_asked(terms: Terms) -> Bool {
  is_from_old_module(terms) and any cli.read<Options>(_, _, _, _, _) returned options {
    any io.read(path, _) returned text {
      path == options.file.path() and is_read_from(terms.chamber, text)
    }
  }
}

// No fair table has all the required majorities. If none is required, there's no fair table at all.
spec fn must_refuse(terms: Terms) -> Bool {
  not is_possible_with(terms, terms.chamber.government.required)
}

fn main() -> u8 {
  // The exit code is 1 just when no table will do, and then the reason is given.
  claim (result == 1) == any Terms.ask_old_module(_) returned agreed { must_refuse(agreed) }
  claim (result == 1) == io.print_error called

  // Otherwise a table is published, once, unless the output can't be written.
  claim every Terms.ask_old_module(_) returned agreed { must_refuse(agreed) or result is 0 | 3 }
  claim (result == 0) == io.write_stdout returned _
  claim (result == 3) == io.write_stdout failed _
  claim io.write_stdout.calls.size <= 1

  options = cli.read<Options>("fair-shares") catch e { return cli.report(e) }
  text = io.read(options.file.path()) catch e { return io.report(2, "fair-shares: {e}") }
  house = read_chamber(text) catch e { return io.report(2, "fair-shares: {options.file}: {e}") }
  agreed = Terms.ask_old_module(house) catch e {
    return match e {
      glue.LibraryError(error) => io.report(4, "fair-shares: the old module failed: {error}")
      WrongFigures(wrong) => io.report(4, "fair-shares: the old module is wrong: {wrong.message}")
    }
  }

  closest = rounding.new_table(agreed) catch obstacle {
    return refuse(agreed, :no_fair_table(obstacle))
  }

  table = majorities.best_table(agreed, closest) else return refuse(agreed, :no_majorities(closest))

  io.write_stdout(report.comparison(agreed, table, closest)) catch e {
    return io.report(3, "fair-shares: the output is incomplete: {e}")
  }

  0
}

fn refuse(agreed: Terms, take setback: Setback) -> u8 {
  proved require is_setback(setback, agreed, agreed.chamber.government.required)

  io.print_error("fair-shares: {refusal.explain(blame.assign(agreed, setback))}")
  1
}
