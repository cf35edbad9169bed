// Words verdicts and traces for the terminal.
import unicode
import ./checker { Verdict }
import ./folds { Fold }
import ./model { Action, Deadline, Model }
import ./replay { Trace }
import ./times { seconds_text }
import ./worst { Measurement, Worst }

pub fn soundness_text(model: Model, verdict: Verdict) -> Text {
  claim result.starts_with("the model is sound") == (verdict is :proved(_))

  match verdict {
    :proved(_) => "the model is sound\n"
    :broken(trace) => "FAULT in the model\n{trace_text(model, trace)}"
    :out_of_budget | :unfounded => verdict_text(model, "whether the model is sound", verdict)
  }
}

// `longest` is the worst time, if that was asked for.
pub fn verdict_text(model: Model, name: Str, verdict: Verdict, longest: Worst? = none) -> Text {
  claim result.starts_with("proved") == (verdict is :proved(_))

  usual = if verdict is :broken(trace) { trace_text(model, trace) } else { "" }
  details = match longest {
    none => usual
    some(:measured(measurement)) => measurement_text(model, measurement, verdict is :broken(_))
    some(:beyond_any_limit) => "  worst: over 1000h\n{usual}"
    some(:no_wait) => "  worst: no wait\n{usual}"
    some(:undecided) => "  worst: undecided\n{usual}"
  }

  verdict_line(name, verdict) + details
}

fn verdict_line(name: Str, verdict: Verdict) -> Text {
  match verdict {
    :proved(false) => "proved: {name}\n"
    :proved(true) => "proved: {name} (but its trigger never comes, or is always answered already)\n"
    :broken(_) => "BROKEN: {name}\n"
    :out_of_budget => "UNDECIDED: {name} (the budget ran out, so try a larger --budget)\n"
    :unfounded => "UNDECIDED: {name} (no run breaks it, but the model isn't known to be sound)\n"
  }
}

fn measurement_text(model: Model, measurement: Measurement, is_broken: Bool) -> Text {
  Measurement { limit, tightest, trace } = measurement
  time = "{if tightest.is_strict { "just under " } else { "" }}{seconds_text(tightest.time)}"
  margin = if is_broken {
    "{seconds_text(tightest.time - limit.time)} too long"
  } else {
    "{seconds_text(limit.time - tightest.time)} to spare"
  }

  :missed(_, waited) = trace.finding else panic("a worst run ends in a wait")
  sentence = wait_text(trace, waited, missed: if is_broken { limit } else { none })
  "  worst: {time}, {margin}\n{run_text(model, trace, sentence)}"
}

fn trace_text(model: Model, trace: Trace) -> Text {
  run_text(model, trace, finding_text(model, trace))
}

fn run_text(model: Model, trace: Trace, sentence: Str) -> Text {
  text = "{steps_text(model, trace)}{sentence}\n{end_text(model, trace)}"
  text.lines().map(line => "  {line}\n").join("") + "\n"
}

fn finding_text(model: Model, trace: Trace) -> Text {
  match trace.finding {
    :forbidden => "The forbidden condition now holds."
    :missed(deadline, waited) => wait_text(trace, waited, missed: deadline)
    :late_arrival(machine) =>
      "The 'while' of {state_name(model, trace, machine)} is already false. Is a reset missing?"
    :time_stops(machines) => "Time stops here: the {running_out_text(model, trace, machines)}, and no steps let time go on."
    :missing_timeout(machines) => "The {running_out_text(model, trace, machines)}, "
      + "and only another machine can let time go on. Is a timeout missing?"
    :out_of_range(update) => {
      variable = model.variables[update.variable]
      "This would set {variable.name} to {update.value}, outside {variable.low}..{variable.high}."
    }
  }
}

fn running_out_text(model: Model, trace: Trace, machines: [Size]) -> Text {
  states = machines.map(machine => state_name(model, trace, machine)).join(" and of ")
  "'while' of {states} is running out"
}

fn wait_text(trace: Trace, waited: i128, missed: read Deadline?) -> Text {
  silence = "There has been no response for {seconds_text(waited, trace.run.places)}"
  deadline = missed else return "{silence}."
  due = "{if deadline.is_strict { "before" } else { "within" }} {seconds_text(deadline.time)}"
  "{silence}, but one was due {due}."
}

// The state that a machine ends in.
fn state_name(model: Model, trace: Trace, machine: Size) -> Text {
  "{model.machines[machine].name}.{model.machines[machine].states[trace.end.states[machine]].name}"
}

fn steps_text(model: Model, trace: Trace) -> Text {
  places = trace.run.places
  var rows: List<List<Text>> = [["delay", "time", "step"]], time: i128 = 0
  for Fold { step, count } in folds.of(trace.run.steps) {
    time += step.delay * count
    delay = "+{seconds_text(step.delay, places)}"
    now = seconds_text(time, places)
    repeats = if count > 1 { ", {count} times" } else { "" }
    if step.actions.is_empty() and step.delay > 0 { rows.push([delay, now, "(time passes)"]) }
    for at, action in step.actions {
      text = action_text(model, action)
      rows.push(if at == 0 { [delay, now, text + repeats] } else { ["", "", "  {text}"] })
    }
  }

  if rows.size == 1 { rows.push(["+0s", "0s", "(the machines start)"]) }
  unicode.format_table(rows, [])
}

fn action_text(model: Model, action: Action) -> Text {
  machine = model.machines[action.machine]
  edge = model.edge(action)
  var text = "{machine.name}: {machine.states[edge.from].name} -> {machine.states[edge.to].name}"
  if edge.sends is some(signal) { text += ", sends {model.signals[signal]}" }
  if edge.receives is some(signal) { text += ", receives {model.signals[signal]}" }
  "{text} (line {edge.line})"
}

fn end_text(model: Model, trace: Trace) -> Text {
  states = List.filled_by(model.machines.size, machine => state_name(model, trace, machine))
  var values = List<Text>(), clocks = List<Text>()
  for at, variable in model.variables { values.push("{variable.name} = {trace.end.values[at]}") }
  for at, name in model.clocks {
    clocks.push("{name} = {seconds_text(trace.end.clocks[at], trace.run.places)}")
  }

  listing("States", states) + listing("Variables", values) + listing("Clocks", clocks)
}

fn listing(title: Str, items: [Text]) -> Text {
  if items.is_empty() { "" } else { "{title}: {items.join(", ")}\n" }
}
