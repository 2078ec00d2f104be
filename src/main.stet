// noroom [OPTIONS] [FOLDER]
//
// Reads the command line, tries the folder and turns the listing's outcome into an exit code.
import cli
import io
import settings
import system
import ./budget { Allowance, Budget, choice_memory }
import ./choices { Choices, Kind }
import ./lines { Format }
import ./listing
import ./notes { Notes }
import ./order { Field, Order }
import ./pattern { Pattern }
import ./when { When }

// Nothing on any disk is created or changed, and no other program is asked to.
claim never uses files except [files.read]
claim never uses programs

// Lists everything below a folder in order, in a fixed amount of memory and with no temporary
// files.
data Options {
  folder: cli.File?,  // the folder to list, or else the current one
  by: Field = :name,  // what to sort by: age is oldest first, and size is smallest first
  is_reversed: Bool,  // turn the order around
  memory: Text?,      // the most memory to use: at least 2M, and 16M unless it's given
  is_raw: Bool,       // end each line with a zero byte, and don't escape paths
  is_quiet: Bool,     // leave out progress, but not changes or problems
  has_slashes: Bool,  // end each folder's path with a /, which counts in the order
  wants_total: Bool,  // end by saying how much room the listed entries hold

  kinds: List<Kind>,            // list only this kind; with two, an entry has to be both
  names: List<cli.AnyText>,     // list only names that match this or another --name, with * and ?
  larger_than: List<Text>,      // list only what's longer than this, such as 0 or 100M
  smaller_than: List<Text>,     // list only what's shorter than this
  older_than: List<Text>,       // list only what was modified before 30d, 2026-12-01 or the like
  newer_than: List<Text>,       // list only what was modified after that
  excluded: List<cli.AnyText>,  // leave out names that match this, and all that's below them
}

Options is cli.Cli {
  folder as "FOLDER",
  by as "-b --by",
  is_reversed as "-r --reverse",
  memory as "-m --memory SIZE",
  is_raw as "-0 --null",
  is_quiet as "-q --quiet",
  has_slashes as "--slash",
  wants_total as "--total",
  kinds as "--type KIND",
  names as "--name PATTERN",
  larger_than as "--larger-than SIZE",
  smaller_than as "--smaller-than SIZE",
  older_than as "--older-than WHEN",
  newer_than as "--newer-than WHEN",
  excluded as "--exclude PATTERN"
}

const cannot_start: u8 = 2
const output_lost: u8 = 4
const reader_left: u8 = 141  // What a shell reports for a program that SIGPIPE ended.

fn Options.allowance(self) -> Allowance? {
  text = @memory else return budget.default_allowance
  Allowance.of(try settings.SizeBase.binary.parse_size(text))
}

// Also returns what the choices take of the allowance.
fn Options.choices(self, now: Moment) -> (Choices, Size) {
  var reader = ChoiceReader { now }
  choices = Choices {
    kinds: reader.kinds(@kinds),
    names: reader.patterns("--name", @names),
    excluded: reader.patterns("--exclude", @excluded),
    larger_than: reader.sizes("--larger-than", @larger_than),
    smaller_than: reader.sizes("--smaller-than", @smaller_than),
    older_than: reader.times("--older-than", @older_than),
    newer_than: reader.times("--newer-than", @newer_than),
  }

  (choices, reader.memory)
}

// Counts the memory of each choice as it reads it. Read any new choice through this too, or it
// would be missing from the budget.
type ChoiceReader { now: Moment, memory: Size = 0 }

fn ChoiceReader.kinds(edit self, kinds: [Kind]) -> List<Kind> {
  @memory += kinds.sum(kind => choice_memory(kind.name.size))
  copy kinds
}

fn ChoiceReader.patterns(edit self, option: LogLine, texts: [cli.AnyText]) -> List<Pattern> {
  @memory += texts.sum(text => choice_memory(text.text().size))
  texts.map(text => Pattern.parse(system.raw_name_bytes(text.text()))) catch flaw {
    fail cli.invalid("noroom", "{option} {flaw.message}")
  }
}

fn ChoiceReader.sizes(edit self, option: LogLine, texts: [Text]) -> List<Int> {
  @memory += texts.sum(text => choice_memory(text.size))
  texts.map(text => {
    settings.SizeBase.binary.parse_size(text)
      else fail cli.invalid("noroom", "{option} has to be a size, such as 0 or 100M")
  })
}

fn ChoiceReader.times(edit self, option: LogLine, texts: [Text]) -> List<When> {
  @memory += texts.sum(text => choice_memory(text.size))
  forms: LogLine = "30d (or s, m or h), 2026-12-01 or 2026-12-01T08:30:00Z"
  texts.map(text => {
    when.parse(text, @now)
      else fail cli.invalid("noroom", "{option} has to be written like {forms}")
  })
}

fn main() -> u8 {
  options = cli.read<Options>("noroom") catch e { return cli.report(e) }
  allowance = options.allowance()
    else return cli.report(cli.invalid("noroom", "--memory has to be a size of at least 2M"))
  (choices, choices_memory) = options.choices(Clock.now()) catch e { return cli.report(e) }
  shares = Budget.of(allowance).with_choices(choices_memory)
    else return cli.report(cli.invalid("noroom", "--memory has to be larger to hold these choices"))
  top: Path = options.folder?.path() else "."
  _ = io.Folder.open_to_read(top) catch e { return io.report(cannot_start, "noroom: {e}") }
  list(top, options, shares, choices)
}

// Returns the exit code.
fn list(take top: Path, options: Options, shares: Budget, take choices: Choices) -> u8 {
  // Exit codes 0, 1 and 3 promise the total, if it was asked for. It's the last thing written.
  claim if options.wants_total and result is 0 | 1 | 3 { last Stderr.write returned :done }

  format = Format.new(
    Order { by: options.by, is_reversed: options.is_reversed },
    system.raw_name_bytes(options.folder?.text() else "."),
    options.is_raw,
  )

  with Notes = notes.StandardError { shows_progress: not options.is_quiet } {
    report = listing.print_tree(
      top,
      format,
      shares,
      choices,
      wants_total: options.wants_total,
      has_slashes: options.has_slashes,
    ) catch e {
      if e.reason is :closed { return reader_left }
      return io.report(output_lost, "noroom: the listing is incomplete: {e}")
    }

    if report.total is some(total) {
      notes.write_total(total) catch reason {
        return if reason is :closed { reader_left } else { output_lost }
      }
    }

    report.outcome.exit_code
  }
}
