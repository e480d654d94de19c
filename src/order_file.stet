// Reads orders from CSV, with one row for each in the order that they were submitted.
import csv
import unicode
import auction/orders { Id, Order, Price, Quantity, Side }

data Row { id: Id, member: Id?, side: Side, quantity: Quantity, limit: Price, minimum: Quantity? }

Row is csv.Csv

data Spelling { name: Id, line: Int }

const optional_columns: [Str] = ["member", "minimum"]

pub type Problem =
  | missing_column(Text)
  | unknown_column(Text)
  | open_quote(line: Int)
  | invisible_name(column: Text, line: Int)
  | look_alike_name(column: Text, line: Int, earlier_line: Int)
  | minimum_above_quantity(line: Int)

Problem is Shown {
  fn text(self) -> Text {
    match self {
      :missing_column(name) => "the header has no column \"{name}\""
      :unknown_column(name) => {
        "unknown column \"{name}\" (the columns are {csv.column_names<Row>().join(", ")})"
      }
      :open_quote(line) => "a quote is still open at the end of the line, on line {line}"
      :invisible_name(column, line) => "{column}: can't be blank, on line {line}"
      :look_alike_name(column, line, earlier) => {
        "{column}: looks the same as line {earlier}'s, on line {line}"
      }
      :minimum_above_quantity(line) => "minimum: can't be above the quantity, on line {line}"
    }
  }
}

pub fn parse(text: Str) -> List<Order> {
  tidied = tidy(text)
  var reader = csv.named_reader(tidied, ',')
  reader.rename_columns(name => name.lower_ascii())
  check_header(reader.names)

  options = csv.RecordOptions { allow_missing: optional_columns }
  has_members = reader.names.has("member")
  var orders = List<Order>(), ids = Map<Text, Spelling>(), members = Map<Text, Spelling>()
  while reader.next() {
    row = reader.decode<Row>(options)
    check_name("id", row.id, reader.line, edit ids)
    minimum = row.minimum else 1
    if minimum > row.quantity { fail Problem.minimum_above_quantity(reader.line) }
    order = Order {
      id: row.id,
      side: row.side,
      quantity: row.quantity,
      limit: row.limit,
      minimum,
      member: row.member.map(name => Box.of(name)),
    }

    // Without that column, the members are the ids, which have been checked.
    if has_members {
      check_name("member", order.owner(), reader.line, edit members)
    }

    orders.push(order)
  }

  orders
}

// Rewrites the file with no spaces around its cells. A blank row becomes an empty line, which a
// reader skips whatever the header's width, so the other rows keep their line numbers.
fn tidy(text: Str) -> Text {
  (_, body) = unicode.split_prefix_where(text.trim_end(), c => c == '\u{feff}')
  repaired = csv.repair(body, ',', csv.Leniency { trim_around_quotes: true })
  var reader = csv.reader_with_blank_lines(repaired, ','), tidied = ""
  while reader.next() {
    // CSV allows this, but two stray quotes would then turn the orders between them into an id.
    if reader.row.any(cell => cell.has('\n')) { fail Problem.open_quote(reader.line) }
    if reader.row.all(cell => cell.is_blank()) {
      tidied.push('\n')
    } else {
      csv.add_exact_row(edit tidied, reader.row.map(cell => "{unicode.trim(cell)}"), ',')
    }
  }

  tidied
}

// If other columns were skipped, a misspelled heading would silently drop everybody's minimum.
fn check_header(names: [Text]) {
  known = csv.column_names<Row>()
  for name in names {
    if not known.has(name) { fail Problem.unknown_column(name) }
  }

  for name in known {
    if not optional_columns.has(name) and not names.has(name) { fail Problem.missing_column(name) }
  }
}

// A reader has to be able to tell the orders apart, and the members too. An id that's repeated
// exactly is left for the library to refuse.
fn check_name(column: Str, name: Id, line: Int, edit first_spellings: Map<Text, Spelling>) {
  seen = appearance(name)
  if seen.is_empty() { fail Problem.invisible_name(column, line) }
  first = first_spellings.get_or_insert(seen, Spelling { name, line })
  if first.name != name { fail Problem.look_alike_name(column, line, first.line) }
}

// What a person sees of a name when it's printed.
fn appearance(name: Id) -> Text {
  var visible = ""
  for c in unicode.format_table([[name]], []).chars {
    if not unicode.is_default_ignorable(c) {
      visible.push_char(if c.is_space() { ' ' } else { c })
    }
  }

  unicode.nfc(visible.trim())
}
