// Reads orders from CSV, with one row for each in the order that they were submitted.
import csv
import unicode
import auction/orders { Id, Order, Price, Quantity, Side }

data Row { id: Id, side: Side, quantity: Quantity, limit: Price, minimum: Quantity? }

Row is csv.Csv

data Spelling { id: Id, line: Int }

const optional_column = "minimum"

pub type Problem =
  | missing_column(Text)
  | unknown_column(Text)
  | open_quote(line: Int)
  | invisible_id(line: Int)
  | look_alike_id(line: Int, earlier_line: Int)
  | minimum_above_quantity(line: Int)

Problem is Shown {
  fn text(self) -> Text {
    match self {
      :missing_column(name) => "the header has no column \"{name}\""
      :unknown_column(name) => {
        "unknown column \"{name}\" (the columns are {csv.column_names<Row>().join(", ")})"
      }
      :open_quote(line) => "a quote is still open at the end of the line, on line {line}"
      :invisible_id(line) => "id: can't be blank, on line {line}"
      :look_alike_id(line, earlier) => "id: looks the same as line {earlier}'s, on line {line}"
      :minimum_above_quantity(line) => "minimum: can't be above the quantity, on line {line}"
    }
  }
}

pub fn parse(text: Str) -> List<Order> {
  tidied = tidy(text)
  var reader = csv.named_reader(tidied, ',')
  reader.rename_columns(name => name.lower_ascii())
  check_header(reader.names)

  options = csv.RecordOptions { allow_missing: [optional_column] }
  var orders = List<Order>(), first_spellings = Map<Text, Spelling>()
  while reader.next() {
    row = reader.decode<Row>(options)
    check_id(row.id, reader.line, edit first_spellings)
    minimum = row.minimum else 1
    if minimum > row.quantity { fail Problem.minimum_above_quantity(reader.line) }
    orders.push(Order {
      id: row.id,
      side: row.side,
      quantity: row.quantity,
      limit: row.limit,
      minimum,
    })
  }

  orders
}

// Rewrites the file with no spaces around its cells. A blank row becomes an empty line, which a
// reader skips whatever the header's width, so the other rows keep their line numbers.
fn tidy(text: Str) -> Text {
  (_, body) = unicode.split_prefix_where(text.trim_end(), c => c == '\u{feff}')
  repaired = csv.repair(body, ',', csv.Leniency { trim_around_quotes: true })
  var reader = csv.reader_with_blank_lines(repaired, ','), tidied = ""
  while reader.next() {
    // CSV allows this, but two stray quotes would then turn the orders between them into an id.
    if reader.row.any(cell => cell.has('\n')) { fail Problem.open_quote(reader.line) }
    if reader.row.all(cell => cell.is_blank()) {
      tidied.push('\n')
    } else {
      csv.add_exact_row(edit tidied, reader.row.map(cell => "{unicode.trim(cell)}"), ',')
    }
  }

  tidied
}

// If other columns were skipped, a misspelled heading would silently drop everybody's minimum.
fn check_header(names: [Text]) {
  known = csv.column_names<Row>()
  for name in names {
    if not known.has(name) { fail Problem.unknown_column(name) }
  }

  for name in known {
    if name != optional_column and not names.has(name) { fail Problem.missing_column(name) }
  }
}

// Whoever reads the report has to be able to tell the orders apart. An id that's repeated exactly
// is left for the library to refuse.
fn check_id(id: Id, line: Int, edit first_spellings: Map<Text, Spelling>) {
  seen = appearance(id)
  if seen.is_empty() { fail Problem.invisible_id(line) }
  first = first_spellings.get_or_insert(seen, Spelling { id, line })
  if first.id != id { fail Problem.look_alike_id(line, first.line) }
}

// What a person sees of an id in the report.
fn appearance(id: Id) -> Text {
  var visible = ""
  for c in unicode.format_table([[id]], []).chars {
    if not unicode.is_default_ignorable(c) {
      visible.push_char(if c.is_space() { ' ' } else { c })
    }
  }

  unicode.nfc(visible.trim())
}
