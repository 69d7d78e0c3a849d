// Specializes a program that's given as text, as the command does, for the tests of any module.
import ./inputs
import ./parser
import ./specializer { Limits, Specialized }
import ./syntax { Program }
import ./variants { Variant }

// A program, and what its first function is to be specialized for.
pub data Job { program: Program, entry: Variant }

// `words` give the known inputs, as in `n=3`.
pub fn job(source: Str, words: [Text] = []) -> Job {
  program = parser.parse_program(source)
  entry = variants.of(0, inputs.read_some(program.functions[0], words))
  Job { program, entry }
}

pub fn Job.specialized(self, limits: Limits) -> Specialized {
  specializer.specialize(@program, @entry, limits)
}

pub const roomy = Limits { unfolding: 1_000, copies: 20 }

// The remaining program, without its blank lines.
pub fn specialized(source: Str, words: [Text] = [], limits: Limits = roomy) -> Text {
  asked = job(source, words)
  asked.specialized(limits).source(asked.program).trim().replace("\n\n", "\n")
}

pub fn on_one_line(code: Str) -> Text { code.words().list().join(" ") }
