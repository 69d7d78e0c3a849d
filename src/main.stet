// The command line. This is the only module that reads or prints.
import cli
import io
import scan
import system
import ./inputs { InputError }
import ./machine
import ./parser
import ./syntax { Program }

// Specializes a program for the inputs that are already known.
type Command =
  | run(file: cli.File, inputs: List<Text>, RunOptions)  // run a program, given each NAME=VALUE

data RunOptions {
  entry: Text?,       // the function to run, if not the first
  max_steps: Count?,  // stop after N steps
  show_steps: Bool,   // print the number of steps on standard error
}

type Count = Int where it >= 0

Command is cli.Cli
RunOptions is cli.Cli { entry as "--entry NAME" }

data Failure { kind: FailureKind, message: Text }

table FailureKind | exit_code: u8 {
  no_answer       | 1
  bad_input       | 2
  lost_output     | 3
}

data Source { text: Text, program: Program }

fn load(file: cli.File) -> Source {
  text = io.read_text(file.path()) catch e { fail Failure { kind: :bad_input, message: "{e}" } }
  program = parser.parse_program(text) catch e {
    at = scan.position(text, e.at)
    fail Failure { kind: :bad_input, message: "{file.text()}:{at.line}:{at.column}: {e.message}" }
  }

  Source { text, program }
}

fn print(text: Str) {
  io.with_stdout(add => add(text)) catch e {
    fail Failure { kind: :lost_output, message: "the output is incomplete: {e.text()}" }
  }
}

fn run(file: cli.File, words: [Text], options: RunOptions) {
  program = load(file).program
  entry = inputs.find_entry(program, options.entry)
  arguments = inputs.read_all(program.functions[entry], words)
  finished = machine.run(program, entry, arguments, options.max_steps) catch _ {
    fail Failure { kind: :no_answer, message: "the program was stopped by --max-steps" }
  }

  if options.show_steps { io.print_error(finished.steps.with_noun("step")) }
  match finished.answer {
    :value(value) => print("{value.source()}\n")
    :fault(fault) => fail Failure {
      kind: :no_answer,
      message: "the program failed: {fault.message()}",
    }
  }
}

fn report(kind: FailureKind, message: Str) -> u8 {
  io.report(kind.exit_code, "mix: {system.unquoted_line(message)}")
}

fn main() -> u8 {
  command = cli.read<Command>("mix") catch e { return cli.report(e) }
  {
    match command {
      :run(file, words, options) => run(file, words, options)
    }
  } catch e {
    return match e {
      Failure(failure) => report(failure.kind, failure.message)
      InputError(mistake) => report(:bad_input, mistake.message)
    }
  }

  0
}
