// Calls the office's old Python module, legacy/committee_shares.py. old_module.py answers the port.
import glue

pub data Fraction { numerator: Int, denominator: Int } where denominator > 0

// Each table has a row for each committee. Nothing here is trusted until `Terms.check` passes it.
pub data Figures { shares: List<List<Fraction>>, totals: List<Int>, table: List<List<Int>> }

pub port OldModule {
  calculate(strengths: [Int], sizes: [Int]) readonly -> Figures fails glue.LibraryError
}
