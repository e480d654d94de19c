import random
import auction/draws
import auction/samples { buy, sell }
import ./headers
import ./spreadsheets

fn complaint(text: Str) -> Text {
  _ = parse(text) catch e { return "{e}" }
  "accepted"
}

test "each row is an order, and a blank minimum accepts any fill" {
  expect parse(headers.with_minimum).is_empty()
  expect parse("{headers.with_minimum}a,buy,5,1.5,2\n\"B, Ltd\",sell,3,0,\n")
    == [buy("a", 5, 1.50, minimum: 2), sell("B, Ltd", 3, 0)]
}

test "a spreadsheet's file is read, with its columns in any order and no minimums" {
  expect parse("\u{feff}Limit, ID ,Side,Quantity\r\n2, a , buy ,5\r\n,,,\r\n") == [buy("a", 5, 2)]
}

test "a byte-order mark is ignored, even if a second program added another" {
  expect parse("\u{feff}\u{feff}{headers.with_minimum}a,buy,5,1,\n") == [buy("a", 5, 1)]
}

test "every row is read as written and in its place" (seed: Int) {
  var rng = random.new(seed)
  drawn = draws.auction(edit rng, most_orders: 250)
  orders = spreadsheets.with_awkward_ids(edit rng, drawn.orders)
  expect parse(spreadsheets.write(edit rng, orders)) == orders
}

test "an order's member is its id, if the cell is blank or the column is left out" {
  orders =
    parse("{headers.with_member}a, Ann ,buy,5,1\nb,{each("", " ", "\u{a0}", `""`)},sell,3,2\n")
  expect orders == [buy("a", 5, 1).for_member("Ann"), sell("b", 3, 2)]
  expect orders[0].owner() == "Ann" and orders[1].owner() == "b"
  expect parse("{headers.with_minimum}a,buy,5,1,\n")[0].owner() == "a"
}

test "every member is read as written" (seed: Int) {
  var rng = random.new(seed)
  drawn = draws.auction(edit rng, most_orders: 60)
  awkward = spreadsheets.with_awkward_ids(edit rng, drawn.orders)
  orders = draws.with_members(edit rng, awkward)
  expect parse(spreadsheets.write(edit rng, orders)) == orders
}

test "a row that's repeated is read twice, for the library to refuse" {
  expect parse("{headers.with_minimum}a,buy,5,1,\na,buy,5,1,\n") == [buy("a", 5, 1), buy("a", 5, 1)]
}

// Each has two spellings that look the same in the report, and look like no other's.
table Glyph   | usual: Str | other: Str {
  letter      | "u"        | "u\u{200b}"
  capital     | "U"        | "\u{200f}U"
  accented    | "\u{fc}"   | "u\u{308}"
  word        | "ab"       | "a\u{ad}b"
  words       | "a b"      | "a\u{a0}b"
  digit       | "1"        | "\u{feff}1"
  unprintable | "e\u{1b}"  | "e\u{202e}"
  broken      | "c\td"     | "c\u{2028}d"
}

test "two spellings of an id are refused exactly if they look the same" (
  first: List<Glyph>,
  second: List<Glyph>,
) {
  start = each(Glyph.all)
  a = [start] + first
  for b in [a, [start] + second, second + [start]] {
    usual = a.map(glyph => glyph.usual).join("")
    other = b.map(glyph => glyph.other).join("")
    expect complaint(
      "{headers.with_minimum}{usual},buy,5,1,\nz,buy,5,1,\n{other} \u{200e},sell,5,1,\n"
    ) == if a == b { "id: looks the same as line 2's, on line 4" } else { "accepted" }
  }
}

test "members that look the same are refused, even if one is taken from an id" {
  glyph = each(Glyph.all)
  (first, second) = each(
    ("x,{glyph.usual}", "y,{glyph.other}"),
    ("{glyph.usual},", "y,{glyph.other}"),
    ("x,{glyph.usual}", "{glyph.other},"),
  )
  expect complaint("{headers.with_member}{first},buy,5,1\n{second},buy,5,1\n")
    == "member: looks the same as line 2's, on line 3"
}

// The characters that show as nothing: the controls that aren't spaces, Unicode's default ignorable
// code points, and the format controls for annotations and hieroglyphs.
const invisible: [(Int, Int)] = [
  (0, 8),
  (0xe, 0x1f),
  (0x7f, 0x84),
  (0x86, 0x9f),
  (0xad, 0xad),
  (0x34f, 0x34f),
  (0x61c, 0x61c),
  (0x115f, 0x1160),
  (0x17b4, 0x17b5),
  (0x180b, 0x180f),
  (0x200b, 0x200f),
  (0x202a, 0x202e),
  (0x2060, 0x206f),
  (0x3164, 0x3164),
  (0xfe00, 0xfe0f),
  (0xfeff, 0xfeff),
  (0xffa0, 0xffa0),
  (0xfff0, 0xfffb),
  (0x13430, 0x1343f),
  (0x1bca0, 0x1bca3),
  (0x1d173, 0x1d17a),
  (0xe0000, 0xe0fff),
]

// The characters that show as a space, apart from the plain one and the line ends.
const spaces: [(Int, Int)] = [
  (9, 9),
  (0xb, 0xc),
  (0x85, 0x85),
  (0xa0, 0xa0),
  (0x1680, 0x1680),
  (0x2000, 0x200a),
  (0x2028, 0x2029),
  (0x202f, 0x202f),
  (0x205f, 0x205f),
  (0x2800, 0x2800),
  (0x3000, 0x3000),
]

fn chars_in(ranges: [(Int, Int)]) -> List<Char> {
  ranges.flat_map(((low, high)) => {
    List.filled_by(high - low + 1, at => low + at).filter_map(code => Char.of(u32(code)))
  })
}

// What's said of a file that has these two names in a column, on lines 2 and 3.
fn complaint_about(column: Str, first: Str, second: Str) -> Text {
  complaint(
    if column == "id" {
      "{headers.with_minimum}{first},buy,5,1,\n{second},buy,5,1,\n"
    } else {
      "{headers.with_member}x,{first},buy,5,1\ny,{second},buy,5,1\n"
    }
  )
}

test "no invisible character makes a name, or tells two apart" {
  column = each("id", "member")
  for c in chars_in(invisible) {
    expect complaint_about(column, "Ann", "{c} {c}") == "{column}: can't be blank, on line 3"
    for other in ["{c} Zo\u{eb}", "Zoe{c}\u{308}", "Zo\u{eb}{c}"] {
      expect complaint_about(column, "Zo\u{eb}", other)
        == "{column}: looks the same as line 2's, on line 3"
    }
  }
}

test "no kind of space makes a name, or differs from a plain one" {
  column = each("id", "member")
  for c in chars_in(spaces) {
    expect complaint_about(column, "Ann", "\u{200b}{c}\u{200b}")
      == "{column}: can't be blank, on line 3"
    expect complaint_about(column, "A B", "A{c}B{c}")
      == "{column}: looks the same as line 2's, on line 3"
    expect complaint_about(column, "AB", "A{c}B") == "accepted"
  }
}

test "any other character tells two ids apart" {
  left_out = Set.of(chars_in(invisible) + chars_in(spaces) + ['\n', '\r', ',', '"'])
  ids = chars_in([(0, 0x1_ffff)])
    .filter(c => not left_out.has(c))
    .map(c => "1{c}2")
    .filter(id => id == unicode.nfc(id))
  expect complaint("{headers.with_minimum}12,buy,5,1,\n{ids.map(id => "{id},buy,5,1,\n").join("")}")
    == "accepted"
}

test "two names that are printed alike are refused, whatever U+FFFD stands for in each" {
  column = each("id", "member")
  replaced = chars_in([(0, 0x206f), (0xfffd, 0xfffd), (0x10_fe00, 0x10_ffff)]).filter(c => {
    c is not '\n' | '\r' and unicode.format_table([["{c}"]], []) == "\u{fffd}\n"
  })

  expect replaced.size > 70
  for c in replaced {
    for other in ['\t', '\u{1}', '\u{fffd}'].filter(each => each != c) {
      expect complaint_about(column, "a{c}b", "a{other}\u{200b}b")
        == "{column}: looks the same as line 2's, on line 3"
    }
  }
}

// Each is one letter as it might be typed, and no other's.
table Letter | usual: Str | others: [Str] {
  latin      | "a"        | ["A"]
  accented   | "\u{e4}"   | ["\u{c4}", "A\u{308}", "a\u{200d}\u{308}"]
  cyrillic   | "\u{430}"  | ["\u{410}"]
  greek      | "\u{3c3}"  | ["\u{3a3}", "\u{3c2}"]
  german     | "\u{df}"   | ["SS", "\u{1e9e}"]
  turkish    | "i"        | ["I", "\u{130}", "\u{131}"]
  two_words  | "b c"      | ["B  C", "b\tc", "b \u{7f} c", "B\u{2800}\u{a0}\u{2028}c"]
  one_word   | "bc"       | ["Bc", "b\u{202c}C"]
}

test "two spellings of a member are refused exactly if they have the same letters and words" (
  first: List<Letter>,
  second: List<Letter>,
  seed: Int,
) {
  var rng = random.new(seed)
  start = each(Letter.all)
  a = [start] + first
  for b in [a, [start] + second, second + [start]] {
    usual = a.map(letter => letter.usual).join("")
    other = b.map(letter => draws.one_of(edit rng, letter.others)).join("")

    // Either name may come from the id of an order whose cell is blank.
    for (one, two) in [
      ("x,{usual}", "y,{other}"),
      ("{usual},", "y,{other}"),
      ("x,{usual}", "{other},"),
    ] {
      expect complaint("{headers.with_member}{one},buy,5,1\nz,,buy,5,1\n{two},sell,5,1\n")
        == if a == b { "member: looks the same as line 2's, on line 4" } else { "accepted" }
    }
  }
}

test "no letter of any alphabet makes another member in its other case" {
  for c in chars_in([(0, 0x1_ffff)]) {
    name = "1{c}"
    for other in [unicode.upper(name), unicode.lower(name), "1{unicode.title_char(c)}"] {
      if other == name { continue }
      expect complaint_about("member", name, other)
        == "member: looks the same as line 2's, on line 3"
    }
  }
}

test "ids that differ in case or spacing are two orders, but can't stand for two members" {
  (one, two) = each(("a1", "A1"), ("a b", "a  b"))
  expect complaint_about("id", one, two) == "accepted"
  expect complaint("{headers.with_member}{one},Ann,buy,5,1\n{two},Ann,buy,5,1\n") == "accepted"
  expect complaint("{headers.with_member}{one},,buy,5,1\n{two},,buy,5,1\n")
    == "member: looks the same as line 2's, on line 3"
}

test "a member may be repeated, or look like the id of another member's order" {
  rows = "Ann,Bob,buy,5,1\nb,Bob,buy,5,1\nc,Ann\u{200b},buy,5,1\nd,Bobb,buy,5,1\n"
  expect complaint(headers.with_member + rows) == "accepted"
}

test "an invisible member is refused" {
  expect complaint("{headers.with_member}a,\u{200e},buy,5,1\n")
    == "member: can't be blank, on line 2"
}

test "a row of empty quoted cells is ignored" {
  expect parse(headers.with_minimum + `"","","",""," "`).is_empty()
}

test "a blank row is ignored, however many cells it has and wherever it is" {
  blank = each("", " \t", ",", " , ,\r", ",,,,", ",,,,,,,", `""`, `"","","","",""`, "\u{a0}")
  text = "\u{feff}{blank}\n{headers.with_minimum}{blank}\na,buy,5,1,\n{blank}"
  expect parse(text) == [buy("a", 5, 1)]
  expect complaint("{text}\nb,buy,0,1,") == "quantity: must be at least 1, on line 6"
}

test "a blank line inside a quoted cell is refused" {
  expect parse("{headers.with_minimum}\"a\"\"\n,\n \nb\",buy,5,1,\n,\n") fails Problem.open_quote(2)
}

test "spaces around a quoted cell are ignored" {
  expect parse("{headers.with_minimum} \"B, Ltd\" ,sell,3, \"2\",\n") == [sell("B, Ltd", 3, 2)]
}

test "a no-break space around a cell is ignored, so it can't hide a repeated order" {
  expect parse("{headers.with_minimum}Ann\u{a0},buy,5,1,\n") == [buy("Ann", 5, 1)]
}

test "a stray or unclosed quote is refused, with its line" {
  row = each(`b"c,buy,5,1,`, `"b"c,buy,5,1,`, `"b" "c",buy,5,1,`, ` "b,buy,5,1,`)
  expect complaint("{headers.with_minimum}a,buy,5,1,\n{row}\n,\nd,buy,5,1,\n").contains("on line 3")
}

test "a quote that's left open can't swallow the orders after it" {
  rows = [`"Ashby,buy,5,1,`, "Brook,buy,7,9,", `Pipes 3",sell,5,1,`].join("\n")
  expect complaint(headers.with_minimum + rows)
    == "a quote is still open at the end of the line, on line 2"
}

// Puts two quotes at each pair of cell edges. The file has to be refused, or keep all of its
// orders.
fn check_stray_quotes(text: Str, order_count: Int) {
  cell_edges = List
    .filled_by(text.size, at => at)
    .filter(at => at == 0 or text[at - 1] is ',' | '\r' | '\n' or text[at] is ',' | '\r' | '\n')

  for nth, start in cell_edges {
    for end in cell_edges[nth..] {
      found = parse("{text[..start]}\"{text[start..end]}\"{text[end..]}") catch _ { continue }
      expect found.size == order_count
    }
  }
}

test "wherever two stray quotes fall, the file is refused or no order is lost" {
  var rng = random.new(each(0..20))
  orders = draws.auction(edit rng, most_orders: 4).orders
  text = spreadsheets.write(edit rng, orders)
  check_stray_quotes(text, orders.size)

  // Any one line may end in another way.
  lines = text.lines()
  for at in 1..lines.size {
    for line_end in ["\n", "\r\n", "\r", "\r\r", "\n\r", "\r\r\n"] {
      check_stray_quotes("{lines[..at].join("\n")}{line_end}{lines[at..].join("\n")}", orders.size)
    }
  }
}

test "no quoted cell may hold a line end, even at its edge, in the header or in a blank row" {
  line_end = each("\n", "\r\n", "\r")
  rows = [["id", "member", "side", "quantity", "limit"], ["a", "Ann", "buy", "5", "1"], [""; 5]]
  for line, row in rows {
    for column, cell in row {
      for cut in 0..=cell.size {
        var cells = rows.map(each => each.map(text => "{text}"))
        cells[line][column] = "\"{cell[..cut]}{line_end}{cell[cut..]}\""
        expect complaint(cells.map(each => each.join(",")).join("\r\n"))
          == "a quote is still open at the end of the line, on line {line + 1}"
      }
    }
  }
}

test "a bad header is refused" {
  expect complaint("") == `the header has no column "id"`
  expect complaint("id,side,quantity\n") == `the header has no column "limit"`
  expect complaint("id,side,quantity,limit,Limit\n") == "two columns have the same name, on line 1"
  expect complaint("id,side,quantity,limit,minimun\n")
    == `unknown column "minimun" (the columns are id, member, side, quantity, limit, minimum)`
}

table BadRow     | cells: Str       | message: Str {
  blank_id       | " ,buy,5,1,"     | "id: can't be blank"
  unknown_side   | "b,bid,5,1,"     | "side: must be one of the allowed values (buy, sell)"
  no_lots        | "b,buy,0,1,"     | "quantity: must be at least 1"
  part_of_a_lot  | "b,buy,1.5,1,"   | "quantity: must be a whole number"
  negative_limit | "b,buy,5,-1,"    | "limit: can't be negative"
  part_of_a_cent | "b,buy,5,1.005," | "limit: must be a number with at most 2 decimal places"
  zero_minimum   | "b,buy,5,1,0"    | "minimum: must be at least 1"
  high_minimum   | "b,buy,5,1,6"    | "minimum: can't be above the quantity"
  short          | "b,buy,5,1"      | "a row has a different number of cells than the header"
}

test "a bad row is refused, with its line" {
  row = each(BadRow.all)
  expect complaint("{headers.with_minimum}a,buy,5,1,\n{row.cells}\n") == "{row.message}, on line 3"
}
