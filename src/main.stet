import cli
import io
import system
import time
import tzdata
import zone { Zone }
import ./inquiry { Conclusion, Given }
import ./listing
import ./paste
import ./preface
import ./report { Results }
import ./sizes
import ./tree

// Compares a tree with a listing that ls -lR made of it.
data Options {
  listing: cli.FileOrDash,   // the saved listing, or - for standard input
  tree: cli.File,            // the folder that was listed
  quiet: Bool,               // leave out the consistent entries
  zone: Text?,               // the listing's time zone, such as Europe/Paris
  listed_on: time.Date?,     // the day that the listing was made, such as 2009-03-14
  block_size: sizes.Unit?,   // the bytes in one unit of a size that has no suffix
  ignore_times: Bool,        // for a tree that was copied without its times
  ignore_permissions: Bool,  // for a tree that was copied without its permissions
}

Options is cli.Cli {
  listing as "LISTING",
  tree as "TREE",
  quiet as "-q --quiet",
  zone as "--zone NAME",
  listed_on as "--listed-on DATE",
  block_size as "--block-size BYTES"
}

data Trouble { message: Text }

fn starting_zone(name: Text?) -> Zone {
  if name is some(given) {
    return tzdata.load(given) else fail Trouble { message: "unknown time zone {given}" }
  }

  zone.local(system.time_zone()) catch e { fail Trouble { message: "{e}" } }
}

fn run(options: Options) -> u8 {
  given = Given {
    zone: starting_zone(options.zone),
    is_zone_known: options.zone is not none,
    listed_on: options.listed_on,
    block_size: options.block_size,
    ignores_times: options.ignore_times,
    ignores_permissions: options.ignore_permissions,
  }

  lines = paste.lines(io.reader_or_stdin(options.listing.path()).read_all())
  if lines.all(line => line.is_blank()) { fail Trouble { message: "the listing is empty" } }
  listed = listing.read(lines)
  present = tree.read(options.tree.path())
  Conclusion { assumed, findings } = inquiry.conclude(listed, present, given)
  items = Results { lines, listed, present, assumed, findings }.items()

  io.with_stdout(add => {
    for line in preface.lines(listed, assumed) { add("{line}\n") }
    for item in items {
      if not (options.quiet and item.status is :consistent) { add("{item.text()}\n") }
    }

    add("{report.totals(items)}\n")
  })

  report.exit_code(items)
}

fn main() -> u8 {
  options = cli.read<Options>("oldlisting") catch e { return cli.report(e) }
  run(options) catch e {
    match e {
      Trouble(trouble) => io.report(2, "oldlisting: {system.unquoted_line(trouble.message)}")
      io.Error(failure) => io.report(2, "oldlisting: {failure}")
    }
  }
}
