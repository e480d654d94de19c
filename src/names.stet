// Decides when two names are too alike for a reader to tell apart, and how a name is printed.
//
// Each name is compared with the earlier ones of its kind in two ways, and a match in either
// refuses it: by `Kind.key`, which is what a person makes of it, and by `printed_key`, which is
// what the report shows of it.
import unicode
import auction/orders { Id }

const blank_braille_cell: Char = '\u{2800}'
const replacement_char: Char = '\u{fffd}'

// Each is named like its column.
pub type Kind = id | member

pub type Problem = invisible(Kind, line: Int) | look_alike(Kind, line: Int, earlier_line: Int)

Problem is Shown {
  fn text(self) -> Text {
    match self {
      :invisible(kind, line) => "{kind.name}: can't be blank, on line {line}"
      :look_alike(kind, line, earlier) => {
        "{kind.name}: looks the same as line {earlier}'s, on line {line}"
      }
    }
  }
}

data Spelling { name: Id, line: Int }

// The first spelling that had each key, among the names of one kind.
pub type Spellings {
  kind: Kind,
  by_key: Map<Text, Spelling> = Map(),
  by_printed_key: Map<Text, Spelling> = Map(),
}

pub fn Spellings.new(kind: Kind) -> Spellings { Spellings { kind } }

// Fails if the name shows as nothing, or is another spelling of an earlier one. A name may be
// repeated exactly, since a member has many orders, and the library refuses a repeated id.
pub fn Spellings.add(edit self, name: Id, line: Int) {
  key = @kind.key(name)
  if key.is_empty() { fail Problem.invisible(@kind, line) }

  spelling = Spelling { name, line }
  if printed_key(name) is some(printed) {
    spelling.check_against(@by_printed_key.get_or_insert(printed, spelling), @kind)
  }

  spelling.check_against(@by_key.get_or_insert(key, spelling), @kind)
}

fn Spelling.check_against(self, first: Spelling, kind: Kind) {
  if @name != first.name { fail Problem.look_alike(kind, @line, first.line) }
}

// Ids only have to look different. A member's name is typed many times, so a slip in its case or
// spacing mustn't make another member.
fn Kind.key(self, name: Str) -> Text {
  match self {
    :id => appearance(name)
    :member => without_case_or_spacing(appearance(name))
  }
}

// The report prints many characters as U+FFFD, so names with different keys can look alike in it.
// Returns none if the name has no U+FFFD and nothing that the report changes.
fn printed_key(name: Str) -> Text? {
  if not name.chars.any(c => c.is_unsafe_to_print() or c == replacement_char) { return none }
  appearance(as_printed(name))
}

// Leaves one space between words.
fn without_case_or_spacing(name: Str) -> Text {
  folded = unicode.name_key(unicode.words(name).join(" "))
  if folded.is_ascii() { return folded }

  // Turkish pairs I with a dotless i, and i with a dotted I, so all four have to be one letter.
  unicode.nfd(folded).replace("\u{131}", "i").replace("i\u{307}", "i")
}

// What a person sees of a name.
fn appearance(name: Str) -> Text {
  var visible = ""
  for c in name.chars {
    if c.is_space() or c == blank_braille_cell {
      visible.push(' ')
    } else if not is_invisible(c) {
      visible.push_char(c)
    }
  }

  unicode.nfc(visible.trim())
}

// Unicode doesn't count the format controls for annotations and hieroglyphs as ignorable, but they
// have no shape either.
fn is_invisible(c: Char) -> Bool {
  unicode.is_default_ignorable(c)
    or unicode.category(c) == :control
    or c is '\u{fff9}'..='\u{fffb}' | '\u{13430}'..='\u{1343f}'
}

// How the report and the statements show a name, in a table or outside one. `unicode.format_table`
// does the same to each cell.
pub fn as_printed(name: Str) -> Text {
  if not name.chars.any(c => c.is_unsafe_to_print()) { return name }

  var printed = ""
  for c in name.chars {
    if is_direction_mark(c) { continue }
    printed.push_char(if c.is_unsafe_to_print() { replacement_char } else { c })
  }

  printed
}

fn is_direction_mark(c: Char) -> Bool { c is '\u{200e}' | '\u{200f}' | '\u{61c}' }
