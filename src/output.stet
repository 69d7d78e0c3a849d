// The whole text that `mix specialize` prints. Users run this text, so it's read back and checked.
import ./listing
import ./parser
import ./sameness
import ./specializer { Limits, is_copy_of }
import ./syntax { Program }
import ./variants { Variant }

pub data Unreadable { message: Text }

// The annotations are left out if there's no `source`.
pub fn specialized_text(program: Program, entry: Variant, limits: Limits, source: Str?) -> Text {
  // The text is a program, whose first function ends just as the original does.
  claim if succeeds {
    is_copy_of(program, entry, [], parser.parse_program(result), 0)
  }

  specialized = specializer.specialize(program, entry, limits)
  var text = specialized.source(program)
  if source is some(original) {
    text.add("\n{listing.annotate(original, program, specialized.notes, limits)}")
  }

  check_reads_as(text, specialized.program)
  text
}

fn check_reads_as(text: Str, program: Program) {
  claim if succeeds { sameness.mean_the_same(program, parser.parse_program(text)) }

  // A source that nests almost as deeply as is allowed can leave code that nests deeper.
  reread = parser.parse_program(text) catch e { fail Unreadable { message: e.message } }
  if not sameness.are_same(program, reread) {
    fail Unreadable { message: "it reads as a different program, which is a bug in mix" }
  }
}
