import ./fixtures { header }

fn content_of(line: Str) -> Content { parse("{header}{line}")[0].content }

fn reading(scale: Scale, number: Int, kind: Category, mass: Tenths) -> Content {
  :reading(Reading { scale, number, category: kind, mass })
}

test "a weighing is sorted by its category's code or name" {
  expect content_of("G1,1,{each("M", "m", "adult_male", "Adult Male")},82.4")
    == reading("G1", 1, :adult_male, 824)
  expect content_of("G1,2,F,67.0") == reading("G1", 2, :adult_female, 670)
  expect content_of("G1,3,C,31.9") == reading("G1", 3, :child, 319)
  expect content_of("G1,4,carry-on bag,0.7") == reading("G1", 4, :carry_on_bag, 7)
}

test "a reading is the same however its scale and number are written" {
  expect content_of(` g1 , 007 ,"M", 82.4 `) == reading("G1", 7, :adult_male, 824)
}

test "columns are found by name, and others are ignored" {
  log = "\u{feff}\r\nTime, Mass_kg,Category,Reading,Scale\r\n\r\n\"9:05, Mon\",82.4,M,1,G1\r\n"
  expect parse(log) == [
    Line {
      number: 4,
      text: `"9:05, Mon",82.4,M,1,G1`,
      content: reading("G1", 1, :adult_male, 824),
    },
  ]
}

test "a log needs each column once" {
  log = each(
    "",
    "\n",
    "G1,1,M,82.4",
    "scale,reading,category",
    "scale,scale,reading,category,mass_kg",
  )
  expect parse(log) fails BadLog.no_header
}

test "a plausible range includes its ends, and nothing beyond them" {
  (code, below, least, most, above) = each(
    ("M", "29.9", "30.0", "300.0", "300.1"),
    ("F", "29.9", "30.0", "300.0", "300.1"),
    ("C", "4.9", "5.0", "100.0", "100.1"),
    ("B", "0.0", "0.1", "30.0", "30.1"),
  )
  expect content_of("G1,1,{code},{below}") == :rejected(:too_light)
  expect content_of("G1,1,{code},{least}") is :reading(_)
  expect content_of("G1,1,{code},{most}") is :reading(_)
  expect content_of("G1,1,{code},{above}") == :rejected(:too_heavy)
}

test "a line that can't be counted is rejected with its reason" {
  huge = "9".repeat(30)
  for line in ["G1,1,M", "G1,1,M,82,4", `G1,1,M,"82.4`, "G1,1,M,82.4\rG1,2,M,80.0"] {
    expect content_of(line) == :rejected(:malformed_line)
  }

  for scale in ["", "G\u{a0}1", "G".repeat(65)] {
    expect content_of("{scale},1,M,82.4") == :rejected(:bad_scale)
  }

  for number in ["", "-1", "+1", "1.0", huge] {
    expect content_of("G1,{number},M,82.4") == :rejected(:bad_number)
  }

  for mass in ["", "82", "82.", "82.45", "8e1.0", "82.4kg", "NaN", "{huge}.0"] {
    expect content_of("G1,1,M,{mass}") == :rejected(:bad_mass)
  }

  expect content_of("G1,1,crew,82.4") == :rejected(:unknown_category)
  expect content_of("G1,1,B,-0.5") == :rejected(:too_light)
}

test "a blank line isn't a reading" { expect parse("{header}\n \t\n\u{feff}\n").is_empty() }

test "a stray quote costs only its own line" {
  lines = parse("{header}G1,1,\"M,82.4\nG1,2,M,80.0\nG1,3,M\",81.0\n")
  expect lines.map(line => line.content is :reading(_)) == [false, true, false]
}

test "a log that's cut short never gives a reading that wasn't taken" {
  line = "G1,12,B,12.4"
  expect content_of(line.first_bytes(each(1..line.size))) is :rejected(_)
}

test "a last line needs its line break only if a cut in its last cell wouldn't show" {
  (names, cells, needs_break) = each(
    ("mass_kg,category,reading,scale", "82.4,M,1,G1", true),
    ("mass_kg,category,scale,reading", "82.4,M,G1,1", true),
    ("mass_kg,scale,reading,category", "82.4,G1,1,M", true),
    ("scale,reading,category,mass_kg", "G1,1,M,82.4", false),
    ("mass_kg,category,reading,scale,note", "82.4,M,1,G1,late", false),
  )
  whole = reading("G1", 1, :adult_male, 824)
  unended: Content = if needs_break { :rejected(:cut_short) } else { whole }
  expect parse("{names}\n{cells}\n{cells}").map(line => line.content) == [whole, unended]
  expect parse("{names}\n{cells}{each("\n", "\r\n", "\n ")}")[0].content == whole
}

test "every mass reads back as it was written" (kind: Category, mass: Tenths, number: u32) {
  content = content_of("G1,{number},{kind.code},{mass / 10}.{mass % 10}")
  if kind.is_plausible(mass) {
    expect content == reading("G1", number, kind, mass)
  } else {
    expect content is :rejected(:too_light | :too_heavy)
  }
}

test "whatever follows the header, each line is reported under its own number" (cells: List<Text>) {
  log = "{header}{cells.join(",")}"
  texts = log.lines()
  lines = parse(log) catch :other_header(line) {
    written = texts[line - 1].lower_ascii()
    expect written.contains("mass_kg")
      or ["scale", "reading", "category"].sum(name => written.count(name)) >= 3
    return
  }

  for line in lines { expect texts[line.number - 1].starts_with(line.text) }
}

test "a later header is only a rejected line if it's the same, and otherwise refuses the log" {
  expect content_of("Scale, Reading, Category, Mass_kg") == :rejected(:bad_number)
  other = each(
    "reading,scale,category,mass_kg",
    "scale,reading,category,mass_lb",
    "G1,2,M,80.0scale,reading,category,mass_kg",
    "id,number,kind,Mass_KG",
    "G1,2,M,80.0 mass_kg",
    "MASS_KG,2,M,800.0",
  )
  expect parse("{header}G1,1,M,80.0\n\n{other}\n") fails BadLog.other_header(4)
}

test "a note that mentions the columns isn't a header" {
  log = "scale,reading,category,mass_kg,note\nscale,1,M,80.0,\"scale,reading,category\"\n"
  expect parse(log)[0].content == reading("SCALE", 1, :adult_male, 800)
}

test "a last line that may be cut short is only rejected, even if it mentions mass_kg" {
  expect parse("note,mass_kg,category,reading,scale\nmass_kg checked,80.0,M,1,G1")[0].content
    == :rejected(:cut_short)
}

test "a later header is missed if it has no mass_kg, and under three of the names" {
  expect content_of("scale,number,category,mass_lb") == :rejected(:bad_number)
}

// A log of one weighing, with two of its columns swapped. Its cells can pass for one another.
type Place = Int where 0 <= it <= 4

table LineBreak | text: Str {
  lf            | "\n"
  cr_lf         | "\r\n"
  cr            | "\r"
}

data Layout {
  swapped: (Place, Place),
  is_upper_case: Bool,
  has_byte_order_mark: Bool,
  quotes_names: Bool,
  quotes_cells: Bool,
  line_break: LineBreak,
  has_last_break: Bool,
}

fn Layout.names(self) -> Text { @row(["scale", "reading", "category", "mass_kg", "tare_kg"]) }

fn Layout.log(self, number: Int) -> Text {
  names = if @is_upper_case { @names().upper_ascii() } else { @names() }
  cells = @row(["7", "{100 + number}", "M", "80.0", "35.0"])
  mark = if @has_byte_order_mark { "\u{feff}" } else { "" }
  end = if @has_last_break { @line_break.text } else { "" }
  mark + quoted_if(@quotes_names, names) + @line_break.text + quoted_if(@quotes_cells, cells) + end
}

fn Layout.row(self, take cells: List<Text>) -> Text {
  cells.swap(@swapped.0, @swapped.1)
  cells.join(",")
}

fn quoted_if(is_quoted: Bool, row: Str) -> Text {
  if is_quoted { `"` + row.replace(",", `","`) + `"` } else { row }
}

test "however logs are joined, no reading is misread or hidden" (
  first: Layout,
  rest: List<Layout>,
) {
  // Any refusal hides what comes below it, so the first two are also joined by themselves.
  for layouts in [[first] + rest.first_items(1), [first] + rest] {
    logs = List.filled_by(layouts.size, at => layouts[at].log(at))
    taken = List.filled_by(layouts.size, at => reading("7", 100 + at, :adult_male, 800))
    is_one_layout =
      layouts.all(it => it.has_last_break and it.line_break != :cr and it.names() == first.names())

    lines = parse(logs.join("")) catch _ {
      expect not is_one_layout
      continue
    }

    readings = lines.map(line => line.content).filter(content => content is :reading(_))
    is_cut = not is_one_layout and lines.last()?.content == :rejected(:cut_short)
    expect readings == taken.first_items(taken.size - Int(is_cut))
  }
}

test "a log may have 20,000 readings, and no more" {
  expect parse(header + "x\n".repeat(20_000)).size == 20_000
  expect parse(header + "x\n".repeat(20_001)) fails BadLog.too_many_readings
}
