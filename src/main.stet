import cli
import io
import system
import time
import tzdata
import zone { Zone }
import ./builder
import ./inquiry { Conclusion, Given }
import ./ledger { Finding }
import ./moves
import ./paste
import ./preface
import ./report { Item, Results }
import ./revision { Revision }
import ./rules
import ./sizes
import ./tree
import ./unlisted

// The tree and the listing are never modified.
claim never uses files except [files.read]
claim never uses programs

// Compares a tree with a listing that ls -lR made of it.
data Options {
  listing: cli.FileOrDash,   // the saved listing, or - for standard input
  tree: cli.File,            // the folder that was listed
  quiet: Bool,               // leave out the consistent entries
  moves: Bool,               // look elsewhere for what's missing
  unlisted: Bool,            // show what the listing doesn't mention
  zone: Text?,               // the listing's time zone, such as Europe/Paris
  listed_on: time.Date?,     // the day that the listing was made, such as 2009-03-14
  block_size: sizes.Unit?,   // the bytes in one unit of a size that has no suffix
  ignore_times: Bool,        // for a tree that was copied without its times
  ignore_permissions: Bool,  // for a tree that was copied without its permissions
  ignore_case: Bool,         // for a tree whose names have changed their capitals
}

Options is cli.Cli {
  listing as "LISTING",
  tree as "TREE",
  quiet as "-q --quiet",
  zone as "--zone NAME",
  listed_on as "--listed-on DATE",
  block_size as "--block-size BYTES"
}

data Trouble { message: Text }

fn starting_zone(name: Text?) -> Zone {
  if name is some(given) {
    return tzdata.load(given) else fail Trouble { message: "unknown time zone {given}" }
  }

  zone.local(system.time_zone()) catch e { fail Trouble { message: "{e}" } }
}

fn run(options: Options) -> u8 {
  claim never uses Stdout except [publish]
  claim publish.calls.size <= 1
  claim if succeeds {
    any publish(_, _, _) returned code { result == code }
  }

  claim before publish(results, first, _) { options.moves or results.findings == first }

  given = Given {
    zone: starting_zone(options.zone),
    is_zone_known: options.zone is not none,
    listed_on: options.listed_on,
    block_size: options.block_size,
    ignores_times: options.ignore_times,
    ignores_permissions: options.ignore_permissions,
    case: if options.ignore_case { :ignored } else { :matters },
  }

  pasted = paste.read(io.reader_or_stdin(options.listing.path()).read_all())
  if pasted.lines.all(line => line.is_blank()) { fail Trouble { message: "the listing is empty" } }

  // The listing is read first, since that needs the most memory.
  tentative = builder.read(pasted.lines, pasted.may_be_cut_off)
  present = tree.read(options.tree.path())
  Conclusion { listed, assumed, findings, variants } =
    inquiry.conclude(pasted, tentative, present, given)
  results = Results { lines: pasted.lines, listed, present, assumed, findings }
  if not options.moves and not options.unlisted { return publish(results, findings, options.quiet) }

  var revision = Revision.new(listed, present, variants, assumed, findings)
  if options.moves { moves.find(edit revision) }
  extras = if options.unlisted { unlisted.find(present, revision.spare) } else { none }
  publish(Results { ..results, findings: revision.findings, extras }, findings, options.quiet)
}

// Prints the report, and returns the exit code. `first` has the findings before any moves.
fn publish(results: Results, first: [Finding], quiet: Bool) -> u8 {
  // Only findings that follow the rules are ever printed.
  proved require builder.is_read_from(results.listed, results.lines)
  proved require rules.are_justified(first, results.listed, results.present, results.assumed)
  proved require rules.overlook_nothing(first, results.listed, results.present, results.assumed)
  proved require rules.has_no_guesses(first)
  proved require rules.are_revised(
    results.findings, first, results.listed, results.present, results.assumed,
  )
  proved require if results.extras is some(extras) {
    rules.are_unaccounted(extras, results.findings, results.present)
  }

  claim if succeeds { result == report.exit_code(results.items()) }
  claim if succeeds {
    io.printed()
      == as_printed(preface.lines(results.listed, results.assumed))
        + items_as_printed(results.items(), quiet)
        + as_printed(results.unlisted_lines())
        + as_printed([report.totals(results.items())])
  }

  items = results.items()
  print_lines(preface.lines(results.listed, results.assumed))
  print_items(items, quiet)
  print_lines(results.unlisted_lines())
  print_lines([report.totals(items)])
  report.exit_code(items)
}

spec fn as_printed(lines: [Text]) -> [u8] { lines.flat_map(line => "{line}\n".bytes) }

spec fn items_as_printed(items: [Item], quiet: Bool) -> [u8] {
  items.flat_map(item => if quiet and item.status is :consistent {
    []
  } else {
    "{item.text()}\n".bytes
  })
}

fn print_lines(lines: [Text]) {
  claim if succeeds { io.printed() == as_printed(lines) }

  io.with_stdout(add => for line in lines { add("{line}\n") })
}

fn print_items(items: [Item], quiet: Bool) {
  claim if succeeds { io.printed() == items_as_printed(items, quiet) }

  io.with_stdout(
    add => for item in items {
      if not (quiet and item.status is :consistent) { add("{item.text()}\n") }
    }
  )
}

fn main() -> u8 {
  options = cli.read<Options>("oldlisting") catch e { return cli.report(e) }
  run(options) catch e {
    match e {
      Trouble(trouble) => io.report(2, "oldlisting: {system.unquoted_line(trouble.message)}")
      io.Error(failure) => io.report(2, "oldlisting: {failure}")
    }
  }
}
