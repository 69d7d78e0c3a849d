// Chooses a program's entry function, and matches words such as `n=3` to its parameters.
import ./parser
import ./syntax { Function, Program }
import ./values { Value }

pub data InputError { message: Text }

// Without a name, the entry is the first function.
pub fn find_entry(program: Program, name: Text?) -> Size {
  wanted = name else return 0
  program.functions.find_where(function => function.name == wanted)
    else fail InputError { message: "there's no function `{wanted}`" }
}

// Returns the value of each parameter that has been given one.
pub fn read_some(entry: Function, words: [Text]) -> List<Value?> {
  var given: List<Value?> = entry.parameters.map(_ => none)
  for word in words {
    (name, some(source)) = word.cut('=')
      else fail InputError { message: "expected NAME=VALUE, but got `{word}`" }
    at = entry.parameters.find_where(parameter => parameter == name)
      else fail InputError { message: "`{entry.name}` has no parameter `{name}`" }
    if given[at] is not none { fail InputError { message: "`{name}` is given twice" } }
    given[at] = read_value(name, source)
  }

  given
}

pub fn read_all(entry: Function, words: [Text]) -> List<Value> {
  var all = List<Value>()
  for at, given in read_some(entry, words) {
    all.push(given else fail InputError { message: "`{entry.parameters[at]}` needs a value" })
  }

  all
}

fn read_value(name: Str, source: Str) -> Value {
  parser.parse_value(source) catch e {
    // A shell removes the quotes from name="word", so that's the likely mistake.
    is_bare_word = source.get(0) is some(first) and first.is_letter()
    hint = if is_bare_word { " (a text needs quotes, as in '{name}=\"{source}\"')" } else { "" }
    fail InputError { message: "in the value of `{name}`: {e.message}{hint}" }
  }
}
