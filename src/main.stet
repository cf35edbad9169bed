// ontime MODEL [--limit NAME] [--budget N] [--worst]
import cli
import io
import scan
import system
import ./budget
import ./checker { Verdict }
import ./model { Limit, Model }
import ./parser
import ./report
import ./runs
import ./worst { Worst }

// Proves the timing limits of a model, or prints the steps and delays that break them.
data Options {
  model: cli.File,
  limit: List<Text>,         // check only this limit
  budget: Size = 2_000_000,  // how many zones and moves each check may keep
  worst: Bool,               // print each deadline's worst response time, and a run that takes it
}

Options is cli.Cli {
  model as "MODEL", limit as "--limit NAME", budget as "--budget N"
}

// Why the command couldn't do its job.
data Trouble { message: Text }

const trouble_code = 2

// How a run went, from best to worst.
table Standing | exit_code: u8 {
  proved       | 0
  undecided    | 3
  broken       | 1
}

fn Standing.with_verdict(self, verdict: Verdict) -> Standing {
  claim (result is :proved) == (self is :proved and verdict is :proved(_))
  claim (result is :broken) == (self is :broken or verdict is :broken(_))

  match verdict {
    :proved(_) => self
    :broken(_) => :broken
    :out_of_budget | :unfounded => if self is :broken { :broken } else { :undecided }
  }
}

fn Standing.with_worst(self, longest: Worst?) -> Standing {
  if self is :proved and longest is some(:undecided) { :undecided } else { self }
}

fn read_model(file: cli.File) -> Model {
  text = io.read_text(file.path()) catch e { fail Trouble { message: "{e.unquoted()}" } }
  parser.parse(text) catch mistake {
    at = scan.position(text, mistake.offset)
    fail Trouble { message: "{file.text()}:{at.line}:{at.column}: {mistake.message}" }
  }
}

fn chosen_limits(model: Model, names: [Text]) -> List<Limit> {
  claim succeeds == every name in names {
    any limit in model.limits { limit.name == name }
  }

  claim if succeeds {
    every limit: Limit {
      result.has(limit) == (model.limits.has(limit) and (names.is_empty() or names.has(limit.name)))
    }
  }

  for name in names {
    if not model.limits.any(limit => limit.name == name) {
      fail Trouble { message: "the model has no limit '{name}'" }
    }
  }

  model.limits.filter(limit => names.is_empty() or names.has(limit.name))
}

fn print(text: Str) {
  io.write_stdout(text) catch e {
    fail Trouble { message: "the output is incomplete: {e.text()}" }
  }
}

// No run of the model takes a faulty step, lacks a timeout, or breaks a limit that was asked for.
spec fn is_all_kept(model: Model, names: [Text]) -> Bool {
  runs.is_kept(model, :soundness)
    and runs.has_timeouts(model)
    and (every name in names {
      any limit in model.limits { limit.name == name }
    })
    and every limit in model.limits {
      if names.is_empty() or names.has(limit.name) { runs.is_kept(model, :limit(limit.rule)) }
    }
}

spec fn is_limit_kept(model: Model, name: Str) -> Bool {
  opaque
  any limit in model.limits {
    limit.name == name and runs.is_kept(model, :limit(limit.rule))
  }
}

spec fn is_worst_of(model: Model, name: Str, answer: Worst) -> Bool {
  opaque
  any limit in model.limits {
    limit.name == name and limit.rule is :deadline(deadline) and answer.is_true(model, deadline)
  }
}

fn check_all(model: Model, names: [Text], budget_size: Size, should_measure: Bool) -> Standing {
  claim if succeeds and result is :proved { is_all_kept(model, names) }
  claim if succeeds and result is :proved { checker.check_soundness returned :proved(_) }
  claim if succeeds and result is :proved { budget.Budget.spend never failed }
  claim if succeeds {
    (result is :broken)
      == (checker.check_soundness returned :broken(_) or checker.check_limit returned :broken(_))
  }

  claim before report.soundness_text(_, verdict) {
    if verdict is :proved(_) { checker.check_soundness returned :proved(_) }
  }

  // A proof is printed only for a sound model, and under the name of the limit that it's about.
  claim before report.verdict_text(_, name, verdict, _) {
    if verdict is :proved(_) {
      checker.check_soundness returned :proved(_) and is_limit_kept(model, name)
    }
  }

  // So is a worst time. One that's undecided never goes with exit code 0.
  claim before report.verdict_text(_, name, _, longest) {
    if longest is some(answer) and answer is not :undecided {
      checker.check_soundness returned :proved(_) and is_worst_of(model, name, answer)
    }
  }

  claim if succeeds and result is :proved { worst.measure never returned :undecided }

  limits = chosen_limits(model, names)
  soundness = checker.check_soundness(model, budget_size)
  print(report.soundness_text(model, soundness))
  var standing = Standing.proved.with_verdict(soundness)
  for at, limit in limits {
    invariant if standing is :proved {
      soundness is :proved(_)
        and budget.Budget.spend never failed
        and worst.measure never returned :undecided
    }

    invariant if standing is :proved {
      every each in limits[..at] { runs.is_kept(model, :limit(each.rule)) }
    }

    verdict = checker.check_limit(model, limit.rule, soundness, budget_size)
    prove if verdict is :proved(_) { is_limit_kept(model, limit.name) }
    longest: Worst? = if should_measure and limit.rule is :deadline(deadline) {
      worst.measure(model, deadline, soundness, verdict, budget_size)
    } else {
      none
    }

    prove if longest is some(answer) { is_worst_of(model, limit.name, answer) }
    print(report.verdict_text(model, limit.name, verdict, longest))
    standing = standing.with_verdict(verdict).with_worst(longest)
  }

  standing
}

fn run(options: Options) -> Standing {
  claim if succeeds and result is :proved {
    last read_model returned model and is_all_kept(model, options.limit)
  }

  claim if succeeds { last check_all returned standing and result == standing }

  check_all(read_model(options.model), options.limit, options.budget, options.worst)
}

fn main() -> u8 {
  // --help counts as a failure to read the options.
  claim if result == 0 { cli.read<Options> failed _ or run returned :proved }
  claim if run returned :proved { result == 0 }
  claim if run returned :broken { result == 1 }
  claim if run returned :undecided { result == 3 }

  options = cli.read<Options>("ontime") catch e { return cli.report(e) }
  standing = run(options) catch trouble {
    return io.report(trouble_code, "ontime: {system.unquoted_line(trouble.message)}")
  }

  standing.exit_code
}
