// overlaps [--top-up N] [--product ID] FILE...
//
// Reads a festival from the teams' files, and prints its audit.
import cli
import io
import system
import ./any_audit { AnyAudit }
import ./audit { Audit }
import ./built { MostUnits }
import ./festival { Festival, Product }
import ./input { InputError, Source }
import ./report
import ./rules { is_safe, is_safe_to_top_up }
import ./top_up { TopUpAudit }
import ./warnings

// Finds the moments when overlapping promotions push a cosmetic's price below its floor.
data Options {
  files: Files,           // JSON files with the products, baskets, promotions and best deals
  top_up: MostUnits?,     // also try every basket of one or two products, with up to N units
  product: cli.AnyText?,  // show only this product's part; the exit code still covers them all
}

type Files = List<cli.File> where it.size > 0

Options is cli.Cli {
  files as "FILE", top_up as "--top-up N", product as "--product ID"
}

const all_clear: u8 = 0
const found_problems: u8 = 1
const bad_input: u8 = 2
const lost_output: u8 = 3

fn read_source(file: cli.File) -> Source {
  contents = io.read(file.path()) catch e { fail InputError { message: "{e.unquoted()}" } }
  Source { name: file.text(), contents }
}

fn refuse(error: InputError) -> u8 {
  io.report(bad_input, "overlaps: {system.unquoted_line(error.message)}")
}

fn warn(messages: [Text]) {
  for message in messages { io.print_error("overlaps: {message}") }
}

fn explain_exit_code(product: Product) {
  io.print_error(
    "overlaps: nothing was found for \"{product.id}\", but the full report has findings: "
      + "run without --product to see them"
  )
}

// Prints the chosen product's part of the audit, and returns the exit code.
fn conclude<A: AnyAudit>(take full: A, chosen: Product?, text_of: fn(A) -> Text) -> u8 {
  // The exit code speaks for every product, so the audit is judged before it's narrowed.
  exit_code = if full.is_clear() { all_clear } else { found_problems }
  shown = full.narrowed_to(chosen)
  io.write_stdout(text_of(shown)) catch e {
    return io.report(lost_output, "overlaps: the report is incomplete: {e}")
  }

  if exit_code == found_problems and shown.is_clear() and chosen is some(product) {
    explain_exit_code(product)
  }

  exit_code
}

// The part of the audit that's shown has no finding.
spec fn showed_no_finding() -> Bool {
  (last Audit.narrowed_to(_, _) returned shown and not shown.has_finding())
    or (last TopUpAudit.narrowed_to(_, _) returned by_product and not by_product.has_finding())
}

// It's the festival's product with exactly the option's id, or none without the option.
spec fn is_chosen(chosen: Product?, options: Options, festival: Festival) -> Bool {
  id = options.product else return chosen is none
  chosen is some(product) and product.id == id.text() and festival.products.has(product)
}

fn main() -> u8 {
  // It exits with 0 only if it checked every product that it read, and no shopper could breach a
  // floor or beat a best deal.
  claim if result == 0 {
    every input.read(_, limit) returned given {
      if limit is some(units) {
        is_safe_to_top_up(given, units)
      } else {
        is_safe(given, given.all_baskets())
      }
    }
  }

  // It exits with 1 only for a finding.
  claim if result == 1 {
    (last Audit.of(_) returned found and found.has_finding())
      or (last TopUpAudit.of(_, _) returned by_product and by_product.has_finding())
  }

  // Either code means that the report was written, unless it was only asked for its usage.
  claim if result == 0 or result == 1 {
    after input.read(_, _) returned _ { io.write_stdout returned _ }
  }

  // It leaves out none of the files that it's given, and keeps the limit on top-ups.
  claim before input.read(sources, limit) {
    last cli.read<Options> returned given
      and sources.size == given.files.size
      and limit == given.top_up
  }

  // It only warns once the input is accepted, and before any combination is tried.
  claim before warn(_) {
    input.read(_, _) returned _ and Audit.of never called and TopUpAudit.of never called
  }

  // Its only other remark explains an exit code of 1 beside no finding, once, after the report.
  claim never uses io.print_error except [warn, explain_exit_code]
  claim explain_exit_code.calls.size == Int(result == 1 and showed_no_finding())
  claim before explain_exit_code(_) { io.write_stdout returned _ }

  // What it writes is the report of the audit of what it read, once that's been narrowed.
  claim before Audit.of(given) { last input.read(_, limit) returned given and limit is none }
  claim before TopUpAudit.of(given, units) {
    last input.read(_, limit) returned given and limit == units
  }

  claim before Audit.narrowed_to(found, product) {
    last Audit.of(given) returned found
      and last cli.read<Options> returned asked
      and is_chosen(product, asked, given)
  }

  claim before TopUpAudit.narrowed_to(found, product) {
    last TopUpAudit.of(given, _) returned found
      and last cli.read<Options> returned asked
      and is_chosen(product, asked, given)
  }

  claim before report.text(shown) { last Audit.narrowed_to(_, _) returned shown }
  claim before report.top_up_text(shown) { last TopUpAudit.narrowed_to(_, _) returned shown }
  claim before io.write_stdout(bytes) {
    (last report.text(_) returned written and bytes == written.bytes)
      or (last report.top_up_text(_) returned by_product and bytes == by_product.bytes)
  }

  options = cli.read<Options>("overlaps", reject_repeats: true) catch e { return cli.report(e) }
  festival = input.read(options.files.map(read_source), options.top_up) catch e { return refuse(e) }

  chosen = options.product.map(id => input.find_product(festival, id.text())) catch e {
    return refuse(e)
  }

  if options.top_up is some(most_units) {
    warn(warnings.of_top_ups(festival, most_units))
    conclude(TopUpAudit.of(festival, most_units), chosen, shown => report.top_up_text(shown))
  } else {
    warn(warnings.of(festival))
    conclude(Audit.of(festival), chosen, shown => report.text(shown))
  }
}
