// The words and numbers that rules and scripts have in common.
import scan { Scanner }
import ./facts { Kind, Value }

const word_bytes = ascii_set_where(byte => byte is 'a'..='z' | 'A'..='Z' | '0'..='9' | '_')

const reserved: List<Text> = [
  "fact", "lasts", "rule", "every", "if", "not", "new", "pick", "lowest", "highest", "per", "then",
  "next", "send", "to", "me", "now", "at",
]

pub fn scanner(text: Str) -> Scanner { scan.new(text, scan.Comments { line: "#" }) }

// Skips spaces and comments, and returns where the next token starts.
pub fn token_start(edit input: Scanner) -> Size {
  _ = input.skip_to_token()
  input.offset()
}

pub fn eat_keyword(edit input: Scanner, keyword: Str) -> Bool {
  input.eat_keyword(keyword, word_bytes)
}

pub fn expect_keyword(edit input: Scanner, keyword: Str) {
  if not eat_keyword(edit input, keyword) { fail input.error("expected `{keyword}`") }
}

pub fn is_at_variable(edit input: Scanner) -> Bool { input.skip_to_token() is some('A'..='Z') }

// Returns an empty text if no word comes next.
pub fn word(edit input: Scanner) -> Text { input.eat_word(word_bytes) }

// Reads the name of a node, a fact or a rule. `wanted` says which, for the error.
pub fn name(edit input: Scanner, wanted: Str) -> Text {
  start = token_start(edit input)
  text = word(edit input)
  if input.peek_byte() is some(128..=255) {
    fail input.error("a name can only have the letters a to z, digits and `_`")
  }

  if text.is_empty() { fail input.error_at(start, "expected {wanted}") }
  if reserved.has(text) {
    fail input.error_at(start, "expected {wanted}, but `{text}` is a reserved word")
  }

  if text[0] is not 'a'..='z' {
    fail input.error_at(start, "expected {wanted}, which starts with a lower-case letter")
  }

  text
}

fn number(edit input: Scanner) -> Int {
  start = token_start(edit input)
  _ = input.eat("-")
  text = input.eat_while(word_bytes)
  if text.is_empty() or not text.bytes.all(byte => byte.is_digit()) {
    fail input.error_at(start, "expected a whole number")
  }

  input.text_since(start).to_int()
    else fail input.error_at(start, "this number doesn't fit in 64 bits")
}

pub fn value(edit input: Scanner) -> Value {
  if input.skip_to_token() is some('0'..='9' | '-') { return Value.of_number(number(edit input)) }
  Value.of_name(name(edit input, "a value"))
}

pub fn count_of_rounds(edit input: Scanner) -> Int {
  claim if succeeds { result >= 1 }

  start = token_start(edit input)
  count = number(edit input)
  if count < 1 { fail input.error_at(start, "expected 1 round or more") }
  count
}

// Reads items with commas between them.
pub fn comma_list<T, E>(edit input: Scanner, item: fn(edit Scanner) -> T fails E) -> List<T> {
  var items = List<T>()
  loop {
    items.push(item(edit input))
    if not input.eat_token(",") { return items }
  }
}

// Reads such a list in parentheses, if one comes next.
pub fn optional_list<T, E>(edit input: Scanner, item: fn(edit Scanner) -> T fails E) -> List<T> {
  if not input.eat_token("(") { return [] }
  items = comma_list(edit input, item)
  input.expect_token(")")
  items
}

// Reads the name of a declared fact, and an item for each of its values.
pub fn fact<T, E>(
  edit input: Scanner,
  kinds: Map<Text, Kind>,
  item: fn(edit Scanner) -> T fails E,
) -> (Kind, List<T>) {
  start = token_start(edit input)
  found = kind(edit input, kinds)
  items = optional_list(edit input, item)
  if items.size != found.value_count {
    wanted = found.value_count.with_noun("value", "values")
    fail input.error_at(start, "`{found.name}` has {wanted}, but here it has {items.size}")
  }

  (found, items)
}

pub fn kind(edit input: Scanner, kinds: Map<Text, Kind>) -> Kind {
  start = token_start(edit input)
  text = name(edit input, "a fact")
  kinds.get(text) else fail input.error_at(start, "no fact named `{text}` has been declared")
}
