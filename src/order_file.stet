// Reads orders from CSV, with one row for each in the order that they were submitted.
import csv
import unicode
import auction/orders { Id, Order, Price, Quantity, Side }

data Row { id: Id, member: Id?, side: Side, quantity: Quantity, limit: Price, minimum: Quantity? }

Row is csv.Csv

data Spelling { name: Id, line: Int }

// The first spelling of each name in a column, by the column's key and by how it's printed.
data Spellings { by_key: Map<Text, Spelling> = Map(), by_print: Map<Text, Spelling> = Map() }

const optional_columns: [Str] = ["member", "minimum"]
const blank_braille_cell: Char = '\u{2800}'

pub type Problem =
  | missing_column(Text)
  | unknown_column(Text)
  | open_quote(line: Int)
  | invisible_name(column: Text, line: Int)
  | look_alike_name(column: Text, line: Int, earlier_line: Int)
  | minimum_above_quantity(line: Int)

Problem is Shown {
  fn text(self) -> Text {
    match self {
      :missing_column(name) => "the header has no column \"{name}\""
      :unknown_column(name) => {
        "unknown column \"{name}\" (the columns are {csv.column_names<Row>().join(", ")})"
      }
      :open_quote(line) => "a quote is still open at the end of the line, on line {line}"
      :invisible_name(column, line) => "{column}: can't be blank, on line {line}"
      :look_alike_name(column, line, earlier) => {
        "{column}: looks the same as line {earlier}'s, on line {line}"
      }
      :minimum_above_quantity(line) => "minimum: can't be above the quantity, on line {line}"
    }
  }
}

pub fn parse(text: Str) -> List<Order> {
  tidied = tidy(text)
  var reader = csv.named_reader(tidied, ',')
  reader.rename_columns(name => name.lower_ascii())
  check_header(reader.names)

  options = csv.RecordOptions { allow_missing: optional_columns }
  has_members = reader.names.has("member")
  var orders = List<Order>(), ids = Spellings {}, members = Spellings {}
  while reader.next() {
    row = reader.decode<Row>(options)
    check_name("id", row.id, appearance(row.id), reader.line, edit ids)
    minimum = row.minimum else 1
    if minimum > row.quantity { fail Problem.minimum_above_quantity(reader.line) }
    order = Order {
      id: row.id,
      side: row.side,
      quantity: row.quantity,
      limit: row.limit,
      minimum,
      member: row.member.map(name => Box.of(name)),
    }

    // Without that column, each id is a member of its own, whatever its case and spacing.
    if has_members {
      check_name("member", order.owner(), member_key(order.owner()), reader.line, edit members)
    }

    orders.push(order)
  }

  orders
}

// Rewrites the file with no spaces around its cells. A blank row becomes an empty line, which a
// reader skips whatever the header's width, so the other rows keep their line numbers.
fn tidy(text: Str) -> Text {
  (_, body) = unicode.split_prefix_where(text.trim_end(), c => c == '\u{feff}')
  repaired = csv.repair(body, ',', csv.Leniency { trim_around_quotes: true })
  var reader = csv.reader_with_blank_lines(repaired, ','), tidied = ""
  while reader.next() {
    // CSV allows this, but two stray quotes would then turn the orders between them into an id.
    if reader.row.any(cell => cell.has('\n') or cell.has('\r')) {
      fail Problem.open_quote(reader.line)
    }

    if reader.row.all(cell => cell.is_blank()) {
      tidied.push('\n')
    } else {
      csv.add_exact_row(edit tidied, reader.row.map(cell => "{unicode.trim(cell)}"), ',')
    }
  }

  tidied
}

// If other columns were skipped, a misspelled heading would silently drop everybody's minimum.
fn check_header(names: [Text]) {
  known = csv.column_names<Row>()
  for name in names {
    if not known.has(name) { fail Problem.unknown_column(name) }
  }

  for name in known {
    if not optional_columns.has(name) and not names.has(name) { fail Problem.missing_column(name) }
  }
}

// A reader has to be able to tell the orders apart, and the members too. An id that's repeated
// exactly is left for the library to refuse.
fn check_name(column: Str, name: Id, key: Str, line: Int, edit seen: Spellings) {
  if key.is_empty() { fail Problem.invisible_name(column, line) }

  // The report prints most of these as U+FFFD, so names with different keys can look alike in it.
  if name.chars.any(c => c.is_unsafe_to_print() or c == '\u{fffd}') {
    printed = appearance(unicode.format_table([[name]], []))
    check_spelling(column, Spelling { name, line }, printed, edit seen.by_print)
  }

  check_spelling(column, Spelling { name, line }, key, edit seen.by_key)
}

fn check_spelling(column: Str, spelling: Spelling, key: Str, edit firsts: Map<Text, Spelling>) {
  first = firsts.get_or_insert(key, spelling)
  if first.name != spelling.name {
    fail Problem.look_alike_name(column, spelling.line, first.line)
  }
}

// What's left of a member's name without its letter case, and with one space between its words.
fn member_key(name: Str) -> Text {
  folded = unicode.name_key(unicode.words(appearance(name)).join(" "))
  if folded.is_ascii() { return folded }

  // Turkish pairs I with a dotless i, and i with a dotted I, so all four have to be one letter.
  unicode.nfd(folded).replace("\u{131}", "i").replace("i\u{307}", "i")
}

// What a person sees of a name.
fn appearance(name: Str) -> Text {
  var visible = ""
  for c in name.chars {
    if c.is_space() or c == blank_braille_cell {
      visible.push(' ')
    } else if not is_invisible(c) {
      visible.push_char(c)
    }
  }

  unicode.nfc(visible.trim())
}

// Unicode doesn't count the format controls for annotations and hieroglyphs as ignorable, but they
// have no shape either.
fn is_invisible(c: Char) -> Bool {
  unicode.is_default_ignorable(c)
    or unicode.category(c) == :control
    or c is '\u{fff9}'..='\u{fffb}' | '\u{13430}'..='\u{1343f}'
}
