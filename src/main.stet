// ontime MODEL [--limit NAME] [--budget N]
import cli
import io
import scan
import system
import ./checker { Verdict }
import ./model { Limit, Model }
import ./parser
import ./report

// Proves the timing limits of a model, or prints the steps and delays that break them.
data Options {
  model: cli.File,
  limit: List<Text>,         // check only this limit
  budget: Size = 2_000_000,  // how many zones and moves each check may keep
}

Options is cli.Cli {
  model as "MODEL", limit as "--limit NAME", budget as "--budget N"
}

// Why the command couldn't do its job.
data Trouble { message: Text }

const trouble_code = 2

// How a run went, from best to worst.
table Standing | exit_code: u8 {
  proved       | 0
  undecided    | 3
  broken       | 1
}

fn Standing.with_verdict(self, verdict: Verdict) -> Standing {
  claim (result is :proved) == (self is :proved and verdict is :proved(_))
  claim (result is :broken) == (self is :broken or verdict is :broken(_))

  match verdict {
    :proved(_) => self
    :broken(_) => :broken
    :out_of_budget | :unfounded => if self is :broken { :broken } else { :undecided }
  }
}

fn read_model(file: cli.File) -> Model {
  text = io.read_text(file.path()) catch e { fail Trouble { message: "{e.unquoted()}" } }
  parser.parse(text) catch mistake {
    at = scan.position(text, mistake.offset)
    fail Trouble { message: "{file.text()}:{at.line}:{at.column}: {mistake.message}" }
  }
}

fn chosen_limits(model: Model, names: [Text]) -> List<Limit> {
  for name in names {
    if not model.limits.any(limit => limit.name == name) {
      fail Trouble { message: "the model has no limit '{name}'" }
    }
  }

  model.limits.filter(limit => names.is_empty() or names.has(limit.name))
}

fn print(text: Str) {
  io.write_stdout(text) catch e {
    fail Trouble { message: "the output is incomplete: {e.text()}" }
  }
}

fn run(options: Options) -> Standing {
  model = read_model(options.model)
  limits = chosen_limits(model, options.limit)
  soundness = checker.check_soundness(model, options.budget)
  print(report.soundness_text(model, soundness))
  var standing = Standing.proved.with_verdict(soundness)
  for limit in limits {
    verdict = checker.check_limit(model, limit.rule, soundness, options.budget)
    print(report.verdict_text(model, limit.name, verdict))
    standing = standing.with_verdict(verdict)
  }

  standing
}

fn main() -> u8 {
  options = cli.read<Options>("ontime") catch e { return cli.report(e) }
  standing = run(options) catch trouble {
    return io.report(trouble_code, "ontime: {system.unquoted_line(trouble.message)}")
  }

  standing.exit_code
}
