// Names are tried in whole files, so that each column is seen to get the right comparison.
import random
import auction/draws
import server/scenarios { run_command }
import ./headers
import ./main { refusal, with_tool }
import ./order_file { complaint }

// Each has two spellings that look the same in the report, and look like no other's.
table Glyph   | usual: Str | other: Str {
  letter      | "u"        | "u\u{200b}"
  capital     | "U"        | "\u{200f}U"
  accented    | "\u{fc}"   | "u\u{308}"
  word        | "ab"       | "a\u{ad}b"
  words       | "a b"      | "a\u{a0}b"
  digit       | "1"        | "\u{feff}1"
  unprintable | "e\u{1b}"  | "e\u{202e}"
  broken      | "c\td"     | "c\u{2028}d"
}

// Each is one letter as it might be typed, and no other's.
table Letter | usual: Str | others: [Str] {
  latin      | "a"        | ["A"]
  accented   | "\u{e4}"   | ["\u{c4}", "A\u{308}", "a\u{200d}\u{308}"]
  cyrillic   | "\u{430}"  | ["\u{410}"]
  greek      | "\u{3c3}"  | ["\u{3a3}", "\u{3c2}"]
  german     | "\u{df}"   | ["SS", "\u{1e9e}"]
  turkish    | "i"        | ["I", "\u{130}", "\u{131}"]
  two_words  | "b c"      | ["B  C", "b\tc", "b \u{7f} c", "B\u{2800}\u{a0}\u{2028}c"]
  one_word   | "bc"       | ["Bc", "b\u{202c}C"]
}

// The characters that show as nothing: the controls that aren't spaces, Unicode's default ignorable
// code points, and the format controls for annotations and hieroglyphs.
const invisible: [(Int, Int)] = [
  (0, 8),
  (0xe, 0x1f),
  (0x7f, 0x84),
  (0x86, 0x9f),
  (0xad, 0xad),
  (0x34f, 0x34f),
  (0x61c, 0x61c),
  (0x115f, 0x1160),
  (0x17b4, 0x17b5),
  (0x180b, 0x180f),
  (0x200b, 0x200f),
  (0x202a, 0x202e),
  (0x2060, 0x206f),
  (0x3164, 0x3164),
  (0xfe00, 0xfe0f),
  (0xfeff, 0xfeff),
  (0xffa0, 0xffa0),
  (0xfff0, 0xfffb),
  (0x13430, 0x1343f),
  (0x1bca0, 0x1bca3),
  (0x1d173, 0x1d17a),
  (0xe0000, 0xe0fff),
]

// The characters that show as a space, apart from the plain one and the line ends.
const spaces: [(Int, Int)] = [
  (9, 9),
  (0xb, 0xc),
  (0x85, 0x85),
  (0xa0, 0xa0),
  (0x1680, 0x1680),
  (0x2000, 0x200a),
  (0x2028, 0x2029),
  (0x202f, 0x202f),
  (0x205f, 0x205f),
  (0x2800, 0x2800),
  (0x3000, 0x3000),
]

fn chars_in(ranges: [(Int, Int)]) -> List<Char> {
  ranges.flat_map(((low, high)) => {
    List.filled_by(high - low + 1, at => low + at).filter_map(code => Char.of(u32(code)))
  })
}

// What's said of a file that has these two names in a column, on lines 2 and 3.
fn complaint_about(column: Str, first: Str, second: Str) -> Text {
  complaint(
    if column == "id" {
      "{headers.with_minimum}{first},buy,5,1,\n{second},buy,5,1,\n"
    } else {
      "{headers.with_member}x,{first},buy,5,1\ny,{second},buy,5,1\n"
    }
  )
}

test "the report can't have two fills under one name, or one under no name" with scenarios {
  with_tool(() => {
    expect run_command("", input: "{headers.plain}Ann,buy,5,1\nAnn\u{200e},buy,5,1\ns,sell,10,1\n")
      == refusal(1, "id: looks the same as line 2's, on line 3")
    expect run_command("", input: "{headers.plain}\u{200e},buy,5,1\ns,sell,10,1\n")
      == refusal(1, "id: can't be blank, on line 2")
  })
}

test "an invisible character can't keep an order off its member's statement" with scenarios {
  rows = "A1,Ann,buy,10,12.00\nA2,Ann\u{202c},buy,5,12.00\nM1,Mill,sell,15,5.00\n"
  with_tool(() => {
    expect run_command("--statement Ann", input: headers.with_member + rows)
      == refusal(1, "member: looks the same as line 2's, on line 3")
  })
}

test "a blank Braille cell isn't an id" with scenarios {
  with_tool(() => {
    expect run_command("", input: "{headers.plain}\u{2800},buy,10,12.00\nMill,sell,10,5.00\n")
      == refusal(1, "id: can't be blank, on line 2")
  })
}

test "a slip in typing can't make a member trade with itself" with scenarios {
  rows = "B1,Brook Mill,buy,10,12.00\nB2,brook  mill,sell,10,5.00\n"
  with_tool(() => {
    expect run_command("--deliveries", input: headers.with_member + rows)
      == refusal(1, "member: looks the same as line 2's, on line 3")
  })
}

test "a dotless i doesn't make another member" with scenarios {
  rows = "K1,K\u{131}r,buy,1,2.00\nK2,Kir,sell,1,2.00\n"
  with_tool(() => {
    expect run_command("--deliveries", input: headers.with_member + rows)
      == refusal(1, "member: looks the same as line 2's, on line 3")
  })
}

test "a tab and an escape don't tell two ids apart, since they're printed alike" with scenarios {
  with_tool(() => {
    expect run_command("", input: "{headers.plain}a\tb,buy,1,2.00\na\u{1b}b,sell,1,2.00\n")
      == refusal(1, "id: looks the same as line 2's, on line 3")
  })
}

test "two spellings of an id are refused exactly if they look the same" (
  first: List<Glyph>,
  second: List<Glyph>,
) {
  start = each(Glyph.all)
  a = [start] + first
  for b in [a, [start] + second, second + [start]] {
    usual = a.map(glyph => glyph.usual).join("")
    other = b.map(glyph => glyph.other).join("")
    expect complaint(
      "{headers.with_minimum}{usual},buy,5,1,\nz,buy,5,1,\n{other} \u{200e},sell,5,1,\n"
    ) == if a == b { "id: looks the same as line 2's, on line 4" } else { "accepted" }
  }
}

test "members that look the same are refused, even if one is taken from an id" {
  glyph = each(Glyph.all)
  (first, second) = each(
    ("x,{glyph.usual}", "y,{glyph.other}"),
    ("{glyph.usual},", "y,{glyph.other}"),
    ("x,{glyph.usual}", "{glyph.other},"),
  )
  expect complaint("{headers.with_member}{first},buy,5,1\n{second},buy,5,1\n")
    == "member: looks the same as line 2's, on line 3"
}

test "no invisible character makes a name, or tells two apart" {
  column = each("id", "member")
  for c in chars_in(invisible) {
    expect complaint_about(column, "Ann", "{c} {c}") == "{column}: can't be blank, on line 3"
    for other in ["{c} Zo\u{eb}", "Zoe{c}\u{308}", "Zo\u{eb}{c}"] {
      expect complaint_about(column, "Zo\u{eb}", other)
        == "{column}: looks the same as line 2's, on line 3"
    }
  }
}

test "no kind of space makes a name, or differs from a plain one" {
  column = each("id", "member")
  for c in chars_in(spaces) {
    expect complaint_about(column, "Ann", "\u{200b}{c}\u{200b}")
      == "{column}: can't be blank, on line 3"
    expect complaint_about(column, "A B", "A{c}B{c}")
      == "{column}: looks the same as line 2's, on line 3"
    expect complaint_about(column, "AB", "A{c}B") == "accepted"
  }
}

test "any other character tells two ids apart" {
  left_out = Set.of(chars_in(invisible) + chars_in(spaces) + ['\n', '\r', ',', '"'])
  ids = chars_in([(0, 0x1_ffff)])
    .filter(c => not left_out.has(c))
    .map(c => "1{c}2")
    .filter(id => id == unicode.nfc(id))
  expect complaint("{headers.with_minimum}12,buy,5,1,\n{ids.map(id => "{id},buy,5,1,\n").join("")}")
    == "accepted"
}

test "two names that are printed alike are refused, whatever U+FFFD stands for in each" {
  column = each("id", "member")
  replaced = chars_in([(0, 0x206f), (0xfffd, 0xfffd), (0x10_fe00, 0x10_ffff)]).filter(c => {
    c is not '\n' | '\r' and unicode.format_table([["{c}"]], []) == "\u{fffd}\n"
  })

  expect replaced.size > 70
  for c in replaced {
    for other in ['\t', '\u{1}', '\u{fffd}'].filter(each => each != c) {
      expect complaint_about(column, "a{c}b", "a{other}\u{200b}b")
        == "{column}: looks the same as line 2's, on line 3"
    }
  }
}

test "two spellings of a member are refused exactly if they have the same letters and words" (
  first: List<Letter>,
  second: List<Letter>,
  seed: Int,
) {
  var rng = random.new(seed)
  start = each(Letter.all)
  a = [start] + first
  for b in [a, [start] + second, second + [start]] {
    usual = a.map(letter => letter.usual).join("")
    other = b.map(letter => draws.one_of(edit rng, letter.others)).join("")

    // Either name may come from the id of an order whose cell is blank.
    for (one, two) in [
      ("x,{usual}", "y,{other}"),
      ("{usual},", "y,{other}"),
      ("x,{usual}", "{other},"),
    ] {
      expect complaint("{headers.with_member}{one},buy,5,1\nz,,buy,5,1\n{two},sell,5,1\n")
        == if a == b { "member: looks the same as line 2's, on line 4" } else { "accepted" }
    }
  }
}

test "no letter of any alphabet makes another member in its other case" {
  for c in chars_in([(0, 0x1_ffff)]) {
    name = "1{c}"
    for other in [unicode.upper(name), unicode.lower(name), "1{unicode.title_char(c)}"] {
      if other == name { continue }
      expect complaint_about("member", name, other)
        == "member: looks the same as line 2's, on line 3"
    }
  }
}

test "ids that differ in case or spacing are two orders, but can't stand for two members" {
  (one, two) = each(("a1", "A1"), ("a b", "a  b"))
  expect complaint_about("id", one, two) == "accepted"
  expect complaint("{headers.with_member}{one},Ann,buy,5,1\n{two},Ann,buy,5,1\n") == "accepted"
  expect complaint("{headers.with_member}{one},,buy,5,1\n{two},,buy,5,1\n")
    == "member: looks the same as line 2's, on line 3"
}

test "a member may be repeated, or look like the id of another member's order" {
  rows = "Ann,Bob,buy,5,1\nb,Bob,buy,5,1\nc,Ann\u{200b},buy,5,1\nd,Bobb,buy,5,1\n"
  expect complaint(headers.with_member + rows) == "accepted"
}

test "an invisible member is refused" {
  expect complaint("{headers.with_member}a,\u{200e},buy,5,1\n")
    == "member: can't be blank, on line 2"
}

test "a name is printed just as a table shows it, whatever character it has" {
  for c in chars_in([(0, 0x10_ffff)]) {
    name = "{c}a{c}"
    expect "{as_printed(name)}\n" == unicode.format_table([[name]], [])
  }
}
