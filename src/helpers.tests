// Helpers that several modules' tests share.
import ./facts { Fact }
import ./rules { Program }
import ./syntax

// Reads facts such as "up, route(mill, 2)".
pub fn facts_of(text: Str, program: Program) -> List<Fact> {
  if text.is_empty() { return [] }
  var input = syntax.scanner(text)
  syntax.comma_list(edit input, (edit rest) => {
    (kind, values) = syntax.fact(edit rest, program.kinds, (edit inner) => syntax.value(edit inner))
    Fact { kind, values }
  })
}
