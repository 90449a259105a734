// Reads the command line, and corrects what std/cli would say about it.
import cli
import ./settings { Settings, max_edges, max_roots, max_viewers }

// What the command line asks for.
pub type Job =
  | help(Text)
  | stream(Settings, is_traced: Bool)
  | script(Path?)  // none for standard input

// Simulates a livestream whose viewers hand their taps to edge servers, and those to roots.
data Options {
  settings: Settings,
  trace: Bool = false,             // print every event before the report
  script: cli.FileOrDash? = none,  // play a script instead, with no other option
}

Options is cli.Cli { script as "--script FILE" }

pub fn read_job() -> Job {
  if mixes_script_with_options() {
    fail cli.invalid("taps", "--script can't be combined with another option")
  }

  // If `read` printed the help, it would end the program before main saw whether that was written.
  options = cli.read<Options>("taps", prints_help: false) catch e {
    if e.reason != :help { fail reword_huge_size(e) }
    return :help(help_text(e.help))
  }

  script = options.script else return :stream(options.settings, options.trace)
  :script(script.path())
}

// `Options` can't tell whether one was given at its default, so this looks at the arguments. A
// file's name can only begin with a dash if it's joined to `--script=`.
fn mixes_script_with_options() -> Bool {
  options = Env.args().filter(word => word.starts_with("-") and word != "-" and word != "--")
  options.size > 1 and options.any(option => option.cut('=').0 == "--script")
}

// The library says that a dash may be standard output too, but a script is only read.
fn help_text(lines: [LogLine]) -> Text {
  lines.map(line => "{line}\n").join("").replace("standard input or output", "standard input")
}

// For a size that doesn't even fit an Int, `cli.read` only says that it's out of range. This gives
// the limit, as for any other size that's too large, and leaves other errors as they are.
fn reword_huge_size(take error: cli.Error) -> cli.Error {
  limit = limit_of(error.name) else return error
  word = Env.args()[error.position else return error]
  digits = (word.cut('=').1 else word).trim_prefix("+")
  is_huge = digits != "" and digits.bytes.all(byte => byte.is_digit()) and digits.to_int() is none
  if is_huge { cli.invalid("taps", "{error.name}: must be at most {limit}") } else { error }
}

table limit_of(option: Str) -> Int? {
  "--viewers" => max_viewers
  "--edges"   => max_edges
  "--roots"   => max_roots
  else        => none
}
