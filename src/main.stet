// overlaps FILE...
//
// Reads a festival from the teams' files, and prints its audit.
import cli
import io
import system
import ./audit { Audit, is_safe }
import ./input { InputError, Source }
import ./report
import ./warnings

// Finds the moments when overlapping promotions push a cosmetic's price below its floor.
data Options {
  files: Files,  // JSON files with the products, baskets, promotions and best deals
}

type Files = List<cli.File> where it.size > 0

Options is cli.Cli { files as "FILE" }

const found_problems: u8 = 1
const bad_input: u8 = 2
const lost_output: u8 = 3

fn read_source(file: cli.File) -> Source {
  contents = io.read(file.path()) catch e { fail InputError { message: "{e.unquoted()}" } }
  Source { name: file.text(), contents }
}

fn main() -> u8 {
  // It exits with 0 only if it checked every product that it read, and no shopper could breach a
  // floor or beat a best deal.
  claim if result == 0 {
    every input.read(_, _) returned given { is_safe(given, given.all_baskets()) }
  }

  // It exits with 1 only for a finding.
  claim if result == 1 {
    last Audit.of(_) returned found and found.breaches.size + found.undercuts.size > 0
  }

  // Either code means that the report was written, unless it was only asked for its usage.
  claim if result == 0 or result == 1 {
    after input.read(_, _) returned _ { io.write_stdout returned _ }
  }

  // It leaves out none of the files that it's given.
  claim before input.read(sources, _) {
    last cli.read<Options> returned given and sources.size == given.files.size
  }

  // It only warns once the input is accepted, and before any combination is tried.
  claim before io.print_error(_) { input.read(_, _) returned _ and Audit.of never called }

  // What it writes is the report of the audit of what it read.
  claim before Audit.of(given) { last input.read(_, _) returned given }
  claim before report.text(found) { last Audit.of(_) returned found }
  claim before io.write_stdout(bytes) {
    last report.text(_) returned written and bytes == written.bytes
  }

  options = cli.read<Options>("overlaps") catch e { return cli.report(e) }
  festival = input.read(options.files.map(read_source)) catch e {
    return io.report(bad_input, "overlaps: {system.unquoted_line(e.message)}")
  }

  for warning in warnings.of(festival) { io.print_error("overlaps: {warning}") }

  findings = Audit.of(festival)
  io.write_stdout(report.text(findings)) catch e {
    return io.report(lost_output, "overlaps: the report is incomplete: {e}")
  }

  if findings.is_clear() { 0 } else { found_problems }
}
