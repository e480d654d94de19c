// Reads orders from CSV, with one row for each in the order that they were submitted.
import csv
import unicode
import auction/orders { Id, Order, Price, Quantity, Side }
import ./names { Spellings }

data Row { id: Id, member: Id?, side: Side, quantity: Quantity, limit: Price, minimum: Quantity? }

Row is csv.Csv

const optional_columns: [Str] = ["member", "minimum"]

pub type Problem =
  | missing_column(Text)
  | unknown_column(Text)
  | open_quote(line: Int)
  | minimum_above_quantity(line: Int)

Problem is Shown {
  fn text(self) -> Text {
    match self {
      :missing_column(name) => "the header has no column \"{name}\""
      :unknown_column(name) => {
        "unknown column \"{name}\" (the columns are {csv.column_names<Row>().join(", ")})"
      }
      :open_quote(line) => "a quote is still open at the end of the line, on line {line}"
      :minimum_above_quantity(line) => "minimum: can't be above the quantity, on line {line}"
    }
  }
}

pub fn parse(text: Str) -> List<Order> {
  tidied = tidy(text)
  var reader = csv.named_reader(tidied, ',')
  reader.rename_columns(name => name.lower_ascii())
  check_header(reader.names)

  options = csv.RecordOptions { allow_missing: optional_columns }
  has_members = reader.names.has("member")
  var orders = List<Order>(), ids = Spellings(:id), members = Spellings(:member)
  while reader.next() {
    row = reader.decode<Row>(options)
    ids.add(row.id, reader.line)
    minimum = row.minimum else 1
    if minimum > row.quantity { fail Problem.minimum_above_quantity(reader.line) }
    order = Order {
      id: row.id,
      side: row.side,
      quantity: row.quantity,
      limit: row.limit,
      minimum,
      member: row.member.map(name => Box.of(name)),
    }

    // Without that column, each id is a member of its own, whatever its case and spacing.
    if has_members { members.add(order.owner(), reader.line) }
    orders.push(order)
  }

  orders
}

// Rewrites the file with no spaces around its cells. A blank row becomes an empty line, which a
// reader skips whatever the header's width, so the other rows keep their line numbers.
fn tidy(text: Str) -> Text {
  (_, body) = unicode.split_prefix_where(text.trim_end(), c => c == '\u{feff}')
  repaired = csv.repair(body, ',', csv.Leniency { trim_around_quotes: true })
  var reader = csv.reader_with_blank_lines(repaired, ','), tidied = ""
  while reader.next() {
    // CSV allows this, but two stray quotes would then turn the orders between them into an id.
    if reader.row.any(cell => cell.has('\n') or cell.has('\r')) {
      fail Problem.open_quote(reader.line)
    }

    if reader.row.all(cell => cell.is_blank()) {
      tidied.push('\n')
    } else {
      csv.add_exact_row(edit tidied, reader.row.map(cell => "{unicode.trim(cell)}"), ',')
    }
  }

  tidied
}

// If other columns were skipped, a misspelled heading would silently drop everybody's minimum.
fn check_header(headings: [Text]) {
  known = csv.column_names<Row>()
  for heading in headings {
    if not known.has(heading) { fail Problem.unknown_column(heading) }
  }

  for name in known {
    if not optional_columns.has(name) and not headings.has(name) {
      fail Problem.missing_column(name)
    }
  }
}
