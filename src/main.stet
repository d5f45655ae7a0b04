// fair-shares FILE
//
// Reads a chamber's parties, committees and promises.
import cli
import io
import ./chamber { Chamber }

// Rounds each party's share of each committee, across all the committees at once.
data Options {
  file: cli.File,  // the parties, committees and promised places, in JSON
}

Options is cli.Cli { file as "FILE" }

fn main() -> u8 {
  options = cli.read<Options>("fair-shares") catch e { return cli.report(e) }
  text = io.read(options.file.path()) catch e { return io.report(2, "fair-shares: {e}") }
  house = Chamber.read(text) catch e { return io.report(2, "fair-shares: {options.file}: {e}") }

  io.write_stdout("{house.parties.size} parties, {house.committees.size} committees\n") catch e {
    return io.report(3, "fair-shares: the output is incomplete: {e}")
  }

  0
}
