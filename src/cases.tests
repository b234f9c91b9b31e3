// Reads the worked examples in test/cases/, whose names begin with their subjects. Each file has a
// sentence that says what it shows, a line `$ mosaic OPTIONS`, the input, a line `--- prints`, and
// then the whole report.

const files: [(Str, Str)] = embed "../test/cases/"

pub data Case { options: Text, input: Text, report: Text }

pub fn names() -> List<Text> { files.map(((name, _)) => "{name}") }

pub fn named(name: Str) -> Case {
  (_, text) = files.first_where(((each, _)) => each == name) else panic("there's no such case")
  (_, some(command)) = text.cut_text("\n$ mosaic") else panic("a case has a command")
  (options, some(rest)) = command.cut('\n') else panic("a case has an input")
  (input, some(report)) = rest.cut_text("--- prints\n") else panic("a case has a report")
  Case { options, input, report }
}
