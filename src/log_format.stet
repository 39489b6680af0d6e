// What a scale's log means, as README.md and NOTES.md give it. Only claims use this, and it calls
// none of the parser's code, so that one slip can't change both.
part of scale_log

// The header is the first line that isn't blank.
spec fn header_of(texts: [Str]) -> Columns? {
  columns_in(texts[try texts.find_where(text => not text.is_blank())])
}

// A header with these columns may come again. Any other line is taken for another log's header if
// it has three or more column names for cells, or if it has mass_kg in it and isn't a valid
// reading.
spec fn is_other_header(text: [u8], columns: Columns) -> Bool {
  columns_in(text) != columns
    and (names_three_columns(text) or (has_mass_kg(text) and not is_reading(text, columns)))
}

spec fn names_three_columns(text: [u8]) -> Bool {
  cells_in(text) is some(cells) and cells.count(cell => names_a_column(cell.trim())) >= 3
}

spec fn has_mass_kg(text: [u8]) -> Bool {
  any at in 0..text.size - 6 { text[at..at + 7].equals_no_case_ascii("mass_kg") }
}

spec fn is_reading(text: [u8], columns: Columns) -> Bool {
  any content: Content {
    content is :reading(_) and content.is_read_from(text, columns)
  }
}

spec fn has_other_header(texts: [Str], columns: Columns) -> Bool {
  any text in texts { not text.is_blank() and is_other_header(text, columns) }
}

spec fn names_a_column(cell: [u8]) -> Bool {
  cell.equals_no_case_ascii("scale")
    or cell.equals_no_case_ascii("reading")
    or cell.equals_no_case_ascii("category")
    or cell.equals_no_case_ascii("mass_kg")
}

// Whether the line at this index is below the header, and isn't blank.
spec fn has_reading_at(texts: [Str], at: Int) -> Bool {
  0 <= at < texts.size
    and not texts[at].is_blank()
    and texts.find_where(text => not text.is_blank()) is some(header)
    and header < at
}

// Whether this is what the log says on the line with this one's number.
spec fn Line.is_from(self, texts: [Str], has_last_break: Bool, columns: Columns) -> Bool {
  if not has_reading_at(texts, @number - 1) { return false }
  written = texts[@number - 1]
  if @text != written.first_bytes(500) { return false }

  could_be_cut = [columns.scale, columns.number, columns.category].has(columns.count - 1)
  if @number == texts.size and not has_last_break and could_be_cut {
    return @content is :rejected(:cut_short)
  }

  @content.is_read_from(written, columns)
}

// A line's cells, by the csv library's own account of CSV. It's none if the line isn't valid.
spec fn cells_in(text: [u8]) -> List<List<u8>>? {
  record = csv.skip_to_record(csv.without_bom(text, true), false)
  if record == "" or not csv.is_record(record, ',', 1_000) { return none }
  csv.cells_of(record, ',')
}

// The columns that a header names. It's none unless it names each of the four just once.
spec fn columns_in(text: [u8]) -> Columns? {
  names = try cells_in(text)
  if names.size > 1_000 { return none }
  Columns {
    count: names.size,
    scale: try place_of(names, "scale"),
    number: try place_of(names, "reading"),
    category: try place_of(names, "category"),
    mass: try place_of(names, "mass_kg"),
  }
}

spec fn place_of(names: [List<u8>], wanted: [u8]) -> Int? {
  if names.count(name => name.trim().equals_no_case_ascii(wanted)) != 1 { return none }
  names.find_where(name => name.trim().equals_no_case_ascii(wanted))
}

spec fn is_scale(cell: [u8]) -> Bool {
  1 <= cell.size <= 64 and every byte in cell { ' ' <= byte <= '~' }
}

spec fn is_upper_case_of(name: [u8], cell: [u8]) -> Bool {
  name.size == cell.size and every at in 0..cell.size { name[at] == cell[at].upper_ascii() }
}

spec fn are_digits(cell: [u8]) -> Bool {
  every byte in cell { '0' <= byte <= '9' }
}

spec fn fits_in_int(number: Int) -> Bool { -(1 << 63) <= number < (1 << 63) }

spec fn number_in(cell: [u8]) -> Int? {
  if cell.size == 0 or not are_digits(cell) { return none }
  number = value_of_digits(cell, 10)
  if fits_in_int(number) { number } else { none }
}

// A mass has a sign or none, any whole kilograms, a point and one more digit.
spec fn tenths_in(cell: [u8]) -> Int? {
  point = cell.size - 2
  if point < 0 or cell[point] != '.' or not '0' <= cell[point + 1] <= '9' { return none }
  kilograms = cell[Int(cell[0] == '-' or cell[0] == '+')..point]
  if not are_digits(kilograms) { return none }
  size = 10 * value_of_digits(kilograms, 10) + (cell[point + 1] - '0')
  tenths = if cell[0] == '-' { -size } else { size }
  if fits_in_int(tenths) { tenths } else { none }
}

// A line that passes every test is read just as it's written. Any other is rejected for the first
// one that it fails.
spec fn Content.is_read_from(self, text: [u8], columns: Columns) -> Bool {
  cells = cells_in(text) else return self is :rejected(:malformed_line)
  if cells.size != columns.count { return self is :rejected(:malformed_line) }

  scale = cells[columns.scale].trim()
  if not is_scale(scale) { return self is :rejected(:bad_scale) }
  number = number_in(cells[columns.number].trim()) else return self is :rejected(:bad_number)
  kind = category.meant_by(cells[columns.category].trim())
    else return self is :rejected(:unknown_category)
  mass = tenths_in(cells[columns.mass].trim()) else return self is :rejected(:bad_mass)

  (lightest, heaviest) = category.plausible_range(kind)
  if mass < lightest { return self is :rejected(:too_light) }
  if mass > heaviest { return self is :rejected(:too_heavy) }
  self is :reading(reading)
    and is_upper_case_of(reading.scale, scale)
    and reading.number == number
    and reading.category == kind
    and reading.mass == mass
}

// The parser lowers each name's case and then compares it, which finds the same column.
proof fn finds_the_same_place(names: [Text], written: [List<u8>], wanted: Str) {
  require names.size == written.size
  require every at, name in names {
    (name == wanted) == written[at].trim().equals_no_case_ascii(wanted)
  }

  claim only_place(names, wanted) == place_of(written, wanted)
}

proof fn counts_the_same_names(cells: [Text], written: [List<u8>]) {
  require cells.size == written.size
  require every at, cell in cells {
    is_column_name(cell.trim()) == names_a_column(written[at].trim())
  }

  claim cells.count(cell => is_column_name(cell.trim()))
    == written.count(cell => names_a_column(cell.trim()))
}
