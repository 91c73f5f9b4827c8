// Hardware for the tests, whose settings are lines as they'd be saved.

import ./hardware { Answer, Hardware, Request }
import ./reading { Running }
import ./sample { running_of, switch_schema }
import ./schema { Schema }

// It gives the answers that it's told to, by the number of the call, and otherwise says `done`. A
// call that's `unsure` does take effect.
pub data FakeSwitch {
  lines: List<Text>,
  schema: Schema = switch_schema(),
  answers: Map<Int, Answer> = Map(),
  calls: List<Text> = [],
}

pub FakeSwitch is Hardware {
  fn apply(edit self, request: Request) -> Answer {
    answer = @answers.get(@calls.size) else :done
    @calls.push(line_for(request))
    if answer is not :refused(_) { @change(line_for(request)) }
    answer
  }
}

fn line_for(request: Request) -> Text {
  match request.wanted {
    :removed => "no {request.path}"
    :entry => "{request.path}"
    :flag(is_on) => "{request.path} {is_on}"
    :number(number) => "{request.path} {number}"
    :text(text) => "{request.path} {text}"
  }
}

pub fn FakeSwitch.of(settings: Str, schema: Schema = switch_schema()) -> FakeSwitch {
  FakeSwitch { lines: settings.lines().map(line => copy line), schema }
}

// Makes a change for each line, behind the library's back. One that begins with "no " is a removal.
pub fn FakeSwitch.change(edit self, changes: Str) {
  for change in changes.lines() {
    path = change.trim_prefix("no ").cut(' ').0
    @lines.retain(line => line.cut(' ').0 != path)
    if not change.starts_with("no ") { @lines.push(change) }
  }
}

pub fn FakeSwitch.running(self) -> Running { running_of(@lines.join("\n"), @schema) }

pub fn FakeSwitch.has_just(self, settings: Str) -> Bool {
  @lines.sorted().join("\n") == settings.lines().sorted().join("\n")
}

// Returns the calls so far, and counts from 0 again, with no answers to give.
pub fn FakeSwitch.take_calls(edit self) -> List<Text> {
  @answers.clear()
  replace(edit @calls, [])
}
