// The command. It's the only module that reads or writes anything.
import cli
import io
import system
import ./answer_key
import ./chart_file { read_source }
import ./charts { Chart }
import ./picture
import ./wording

const exit_flagged: u8 = 1
const exit_bad_input: u8 = 2
const exit_not_written: u8 = 3

// Draws linked performance panels from a file of tables.
data Options {
  file: cli.File,  // the tables
  out: cli.File?,  // save the SVG or the key here, and don't print it
  blank: Bool,     // leave the example off the picture, for a student to trace
  key: Bool,       // give the answers to the questions, in place of the picture
  solve: Int?,     // trace this question in place of the example
}
  where [blank, key, solve is not none].count(is_given => is_given) <= 1,
    "only one of --blank, --key and --solve can be given"

Options is cli.Cli { file as "FILE", out as "-o --out", solve as "--solve NUMBER" }

fn report(exit_code: u8, message: Str) -> u8 {
  io.report(exit_code, "follow-the-line: {system.unquoted_line(message)}")
}

type OutputIsInput { is_key: Bool }

OutputIsInput is Shown {
  fn text(self) -> LogLine {
    if @is_key {
      "the key would replace the tables"
    } else {
      "the picture would replace the tables"
    }
  }
}

fn write(options: Options, output: Str) {
  if options.out is some(out) and io.is_same_file(options.file.path(), out.path()) {
    fail OutputIsInput { is_key: options.key }
  }

  io.save_or_print(options.out?.path(), add => add(output))
}

fn main() -> u8 {
  options = cli.read<Options>("follow-the-line") catch e { return cli.report(e) }
  text = io.read_text(options.file.path()) catch e { return report(exit_bad_input, "{e}") }
  source = read_source(text) catch e {
    return report(exit_bad_input, "line {e.line_number}: {e.message}")
  }

  var chart = Chart(source) catch e { return report(exit_bad_input, wording.explain(source, e)) }
  if options.solve is some(number) {
    if not (1 <= number <= source.questions.size) {
      return report(exit_bad_input, "there's no question {number}")
    }

    chart = chart.with_example(source.questions[number - 1].conditions) catch e {
      return report(exit_bad_input, wording.explain(source, e, solved: number))
    }
  }

  if options.key and source.questions.is_empty() {
    return report(exit_bad_input, "there's no `question` to give a key for")
  }

  output = if options.key {
    answer_key.write(chart)
  } else {
    picture.draw(chart, shows_example: not options.blank)
  }

  write(options, output) catch e { return report(exit_not_written, "{e}") }
  io.print_error(wording.summary(chart, solved: options.solve))
  if chart.panels.any(panel => panel.is_flagged()) { exit_flagged } else { 0 }
}
