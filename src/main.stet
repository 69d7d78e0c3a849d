// The command line. This is the only module that reads or prints.
import cli
import io
import scan
import system
import ./inputs { InputError }
import ./machine
import ./output
import ./parser
import ./specializer { Limits }
import ./syntax { Program }
import ./variants

// Specializes a program for the inputs that are already known.
type Command =
  // print the program that's left, given some NAME=VALUE
  | specialize(file: cli.File, inputs: List<Text>, SpecializeOptions)
  // run a program, given each NAME=VALUE
  | run(file: cli.File, inputs: List<Text>, RunOptions)

data SpecializeOptions {
  entry: Text?,                 // the function to specialize, if not the first
  unfold_limit: Size = 10_000,  // how many calls one call may unfold into
  copy_limit: Size = 200,       // how many specialized copies one function may have
  quiet: Bool,                  // leave out the annotated source
}

data RunOptions {
  entry: Text?,       // the function to run, if not the first
  max_steps: Count?,  // stop after N steps
  show_steps: Bool,   // print the number of steps on standard error
}

type Count = Int where it >= 0

Command is cli.Cli
SpecializeOptions is cli.Cli { entry as "--entry NAME", quiet as "-q --quiet" }
RunOptions is cli.Cli { entry as "--entry NAME" }

data Failure { kind: FailureKind, message: Text }

table FailureKind | exit_code: u8 {
  no_answer       | 1
  bad_input       | 2
  lost_output     | 3
}

data Source { text: Text, program: Program }

fn load(file: cli.File) -> Source {
  text = io.read_text(file.path()) catch e { fail Failure { kind: :bad_input, message: "{e}" } }
  program = parser.parse_program(text) catch e {
    at = scan.position(text, e.at)
    fail Failure { kind: :bad_input, message: "{file.text()}:{at.line}:{at.column}: {e.message}" }
  }

  Source { text, program }
}

fn print(text: Str) {
  io.with_stdout(add => add(text)) catch e {
    fail Failure { kind: :lost_output, message: "the output is incomplete: {e.text()}" }
  }
}

fn specialize(file: cli.File, words: [Text], options: SpecializeOptions) {
  // It prints the text that was checked, and nothing else.
  claim if succeeds {
    any output.specialized_text(_, _, _, _) returned checked { io.printed() == checked.bytes }
  }

  Source { text, program } = load(file)
  function = inputs.find_entry(program, options.entry)
  entry = variants.of(function, inputs.read_some(program.functions[function], words))
  limits = Limits { unfolding: options.unfold_limit, copies: options.copy_limit }
  annotated: Str? = if options.quiet { none } else { text }
  remaining = output.specialized_text(program, entry, limits, annotated) catch e {
    fail Failure {
      kind: :no_answer,
      message: "the remaining program can't be read back: {e.message}",
    }
  }

  print(remaining)
}

fn run(file: cli.File, words: [Text], options: RunOptions) {
  program = load(file).program
  entry = inputs.find_entry(program, options.entry)
  arguments = inputs.read_all(program.functions[entry], words)
  finished = machine.run(program, entry, arguments, options.max_steps) catch _ {
    fail Failure { kind: :no_answer, message: "the program was stopped by --max-steps" }
  }

  if options.show_steps { io.print_error(finished.steps.with_noun("step")) }
  match finished.answer {
    :value(value) => print("{value.source()}\n")
    :fault(fault) => fail Failure {
      kind: :no_answer,
      message: "the program failed: {fault.message()}",
    }
  }
}

fn report(kind: FailureKind, message: Str) -> u8 {
  io.report(kind.exit_code, "mix: {system.unquoted_line(message)}")
}

fn main() -> u8 {
  command = cli.read<Command>("mix") catch e { return cli.report(e) }
  {
    match command {
      :specialize(file, words, options) => specialize(file, words, options)
      :run(file, words, options) => run(file, words, options)
    }
  } catch e {
    return match e {
      Failure(failure) => report(failure.kind, failure.message)
      InputError(mistake) => report(:bad_input, mistake.message)
    }
  }

  0
}
