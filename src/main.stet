// echoes [OPTIONS] [FILE]
//
// Reads a manuscript from the named file or standard input, and prints its echoes.
import cli
import cores
import io
import unicode
import ./chapters { Splitter }
import ./first_pass { Rules }
import ./headings { Headings }
import ./keeping { KeepList }
import ./positions { Position }
import ./report { Layout, Report }
import ./saved
import ./shifts { Window }
import ./sources { Source }
import ./survey { Sharing, Survey }

// Finds words and phrases that are repeated too close together in a manuscript.
data Options {
  file: cli.FileOrDash?,     // the manuscript, as plain text or Markdown (default: standard input)
  within: Window = 100,      // how many words apart two uses may be
  ignore: List<cli.File>,    // a file of words that never trigger an echo
  keep: List<cli.File>,      // an earlier report, whose entries are left out until they change
  chapter: List<MarkerArg>,  // a line that starts with this is also a chapter break
  top: Size = 20,            // how many entries to list in each section
  all: Bool,                 // list every entry
  deliberate: Bool,          // also list what was spared as deliberate, or kept
}

type MarkerArg = Text where not unicode.trim(it).is_empty(), "can't be blank"

Options is cli.Cli {
  file as "FILE",
  within as "-w --within WORDS",
  ignore as "-i --ignore FILE",
  keep as "-k --keep FILE",
  chapter as "-c --chapter TEXT",
  top as "-n --top N",
  all as "-a --all",
  deliberate as "-d --deliberate"
}

type NotText { name: Text, position: Position }
type LostOutput { error: io.Error }

// What any command exits with after `| head`.
const closed_pipe_code: u8 = 141

fn main() -> u8 {
  options = cli.read<Options>("echoes") catch e { return cli.report(e) }
  run(options) catch e {
    return match e {
      io.Error(error) => io.report(2, "echoes: {error}")
      LostOutput(lost) if lost.error.reason is :closed => closed_pipe_code
      LostOutput(lost) => io.report(3, "echoes: output was lost: {lost.error}")
      NotText(bad) => io.report(
        2,
        "echoes: {bad.name} isn't plain UTF-8 text, at line {bad.position.line}, column {bad.position.column}",
      )
    }
  }

  0
}

fn run(options: Options) {
  var ignore_list = ""
  for file in options.ignore { ignore_list.add("{read_text(file)}\n") }

  reports = options.keep.map(file => read_text(file))
  keep_list: KeepList? = if reports.is_empty() {
    none
  } else {
    KeepList(reports.flat_map(text => saved.read(text)))
  }

  splitter = Splitter(Headings(options.chapter))
  rules = Rules { ignore_list, splitter, window: options.within }
  top: Size? = if options.all { none } else { options.top }
  layout = Layout { top, lists_deliberate: options.deliberate, keep_list }

  opened: io.File? = if options.file?.path() is some(path) {
    io.open(path)
  } else {
    io.open_stdin()
  }

  if opened is some(file)
      and survey_in_pieces(file, rules, layout.needed()) is some((source, survey)) {
    return print(Report(source, survey, layout))
  }

  input = if take opened is some(file) {
    file.into_reader().read_all()
  } else {
    io.stdin().read_all()
  }

  source: Source = :memory(decode(input, options.file?.text() else "stdin"))
  survey = run_survey(source, rules, layout.needed()) catch sources.Unusable(_) {
    panic("text in memory can't change")
  }

  print(Report(source, survey, layout))
}

// Returns none if the file has to be read whole, as a pipe does, or one that's being written to.
// That also gives the right message for any fault.
fn survey_in_pieces(file: io.File, rules: Rules, top: Size?) -> (Source, Survey)? {
  {
    if file.size() < stored_piece_size { return none }
    source = Source.of_file(file)
    (source, file.fail_if_changed(() => run_survey(source, rules, top)))
  } catch _ {
    none
  }
}

// A piece that's dropped once it's read should fit in a core's cache, beside its vocabulary. Those
// that are stored waste less memory if they're larger.
const passing_piece_size = 256 * 1024
const stored_piece_size = 1024 * 1024

// Below this, huge pages cost more to clear than they save.
const least_for_huge_pages = 16 * 1024 * 1024

fn run_survey(source: Source, rules: Rules, top: Size?) -> Survey {
  size = source.size()
  if size >= least_for_huge_pages { cores.use_huge_pages() }

  // Each core learns its own vocabulary and compares it with every other's, so it takes four times
  // the text for twice the cores to pay.
  core_count = (size / passing_piece_size).isqrt().clamp(1, cores.count())
  cores.at_most(core_count)
  piece_size = if top is none { stored_piece_size } else { passing_piece_size }
  Survey(source, rules, Sharing { piece_size, core_count }, top)
}

fn print(report: Report) {
  cores.fold(
    report.parts,
    :in_order,
    (),
    part => report.render(part),
    (edit _, take bytes) => io.write_stdout(bytes),
  ) catch error {
    fail LostOutput { error }
  }
}

fn read_text(file: cli.File) -> Text {
  contents = io.read(file.path())
  decode(contents, file.text())
}

// Drops any byte-order mark, which editors don't count as a column. A zero byte is valid UTF-8,
// but means that the file is really UTF-16, or a word processor's.
fn decode(bytes: [u8], name: Str) -> Str {
  unmarked = bytes.strip_prefix(sources.byte_order_mark) else bytes
  if unmarked.utf8() is some(text) and not text.has(0) { return text }

  at = unmarked.find_invalid_utf8() else unmarked.find_or_end(0)
  fail NotText { name, position: positions.locate(unmarked, at) }
}
