// A model of survey, which adds up by hand what the plan command prints for each sentence alone.
// It follows the rules in README.md and NOTES.md, and shares no code with the program.
import server/scenarios { CommandResult }
import ./sketches { PageName, Sketch }

// `planned` and `before` are what plan did on the board and on the earlier one.
pub data Entry { sentence: Text, count: Int, planned: CommandResult, before: CommandResult }

data Sum { times: Int = 0, presses: Int = 0, waiting: Int = 0 }

fn Sum.add(edit self, count: Int, presses: Int, waiting: Int) {
  @times += count
  @presses += count * presses
  @waiting += count * waiting
}

fn Sum.effort(self) -> Text {
  seconds = (F64(@waiting) / 1000.0).to_fixed(3).without_trailing_zeros()
  "{@presses.with_noun("press", "presses")}, {seconds}s of waiting"
}

// The words of each line that has a press, as in `0.8s # button b1 page home "a"`.
fn press_lines(plan: CommandResult) -> List<List<Text>> {
  lines = plan.stdout.lines().filter(line => not line.starts_with("#"))
  lines.map(line => line.words().map(word => Text(word)))
}

fn time_of(line: [Text]) -> Int {
  seconds = line[0].trim_suffix("s").to_float() else panic("a time")
  (seconds * 1000.0).round().to_int() else panic("a short time")
}

fn Sum.add_plan(edit self, count: Int, plan: CommandResult) {
  if press_lines(plan).last() is some(last) { @add(count, press_lines(plan).size, time_of(last)) }
}

fn once(plan: CommandResult) -> Sum {
  var sum = Sum {}
  sum.add_plan(1, plan)
  sum
}

fn may_be_easier(plan: CommandResult) -> Bool { plan.stdout.contains("may be an easier way") }

fn result_of(plan: CommandResult, has_limits: Bool) -> Text {
  match plan.exit_code {
    0 => once(plan).effort() + if may_be_easier(plan) { " (may be easier)" } else { "" }
    1 if has_limits => "no way within the limits, aiming at the middle"
    1 => "can't be said"
    3 => "the budget ran out"
    else => panic("plan refused its command line")
  }
}

fn Entry.verdict(self, least: Str) -> Str {
  if [@planned, @before].any(plan => plan.exit_code == 3 or may_be_easier(plan)) { return "unsure" }
  if @planned.exit_code == 1 {
    return if @before.exit_code == 1 { "neither" } else { "lost" }
  }

  if @before.exit_code == 1 { return "gained" }

  presses = once(@planned).presses - once(@before).presses
  waiting = once(@planned).waiting - once(@before).waiting
  change = if (least == "presses" and presses != 0) or waiting == 0 { presses } else { waiting }
  if change < 0 { "easier" } else if change > 0 { "harder" } else { "same" }
}

// Reads the paths of the buttons from the sketch's text, in which no two are alike.
fn paths_in(sketch: Sketch) -> List<Text> {
  var paths = List<Text>()
  for page in PageName.all {
    var path: List<Text> = [page.name]
    words = sketch.page_source(page).words().map(word => Text(word))
    for at, word in words {
      if word == "group" { path.push(words[at + 1].replace("\"", "")) }
      if word == "}" { _ = path.pop() }
      if word == "button" and words[at + 2] != "undo" {
        paths.push("{path.join(" > ")} > {words[at + 1].replace("\"", "")}")
      }
    }
  }

  paths
}

fn page_called(name: Str) -> PageName { PageName.from_name(name) else panic("a sketch's page") }

fn button_lines(sketch: Sketch, entries: [Entry]) -> List<Text> {
  var sums = Map.of(paths_in(sketch), path => (path, Sum {}))
  for entry in entries {
    var path: List<Text> = ["home"], since = 0, place = PageName.home
    for line in press_lines(entry.planned) {
      // A plan only lets a whole round go by if it's waiting for the page to close.
      round = sketch.delay + sketch.page_size(page_called(path[0])) * sketch.step
      if path.size == 1 and time_of(line) - since >= round { path = [place.name] }

      path.push(line[3])
      if line[2] == "group" { continue }
      at = line[3].trim_prefix("b").to_int() else panic("a button's number")
      if sketch.items(page_called(path[0]))[at].action is some((_, :go(page))) { place = page }
      sums[path.join(" > ")].add(entry.count, path.size - 1, time_of(line) - since)
      path = [line[5]]
      since = time_of(line)
    }
  }

  sums.entry_list().sorted_by(button => -button.value.waiting).map(button => {
    "{button.key}: {button.value.times.with_noun("use")}, {button.value.effort()}"
  })
}

// What survey should do with --against and --buttons.
pub fn survey(sketch: Sketch, entries: [Entry], least: Str, has_limits: Bool) -> CommandResult {
  var lines = List<Text>(), total = Sum {}, now = Sum {}, before = Sum {}
  for entry in entries {
    results = [entry.planned, entry.before].map(plan => result_of(plan, has_limits))
    said = "{entry.count.with_commas()} x {entry.sentence}"
    lines.push("{said}: {results.join("; before: ")}; {entry.verdict(least)}")
    total.add_plan(entry.count, entry.planned)
    if entry.verdict(least) is "easier" | "harder" | "same" {
      now.add_plan(entry.count, entry.planned)
      before.add_plan(entry.count, entry.before)
    }
  }

  share = "{total.times.with_commas()} of {entries.sum(entry => entry.count).with_commas()}"
  caveat = if entries.any(entry => may_be_easier(entry.planned)) { " (may be easier)" } else { "" }
  lines.push("Total for {share}: {total.effort()}{caveat}")
  lines.push("Compared on {now.times.with_commas()}: {now.effort()}; before: {before.effort()}")
  lines.push("")
  lines.append(button_lines(sketch, entries))

  codes = entries.map(entry => entry.planned.exit_code)
  exit_code: u8 = if codes.has(1) { 1 } else if codes.has(3) { 3 } else { 0 }
  CommandResult { exit_code, stdout: lines.join("\n") + "\n" }
}
