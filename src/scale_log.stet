// Reads a scale's log, which is CSV with a header and then one reading on each line.
part log_format

import csv
import ./category { Category, Tenths }

// A log is saved in one change, and this keeps that change short.
pub const max_readings = 20_000

const max_columns = 1_000

// How much of a line is kept, to show if it's rejected.
const max_shown_bytes = 500

// A scale's name, in upper case so that one scale can't count twice under two spellings.
pub type Scale = Text where 1 <= it.size <= 64

// Two names are *look-alikes* if they're all digits and differ only by zeros in front, as when a
// spreadsheet saves 007 as 7. This is what such names share, and is none for any other name.
pub fn bare_digits(scale: Str) -> Str? {
  if scale.bytes.all(byte => byte.is_digit()) { scale.trim_start_chars("0") } else { none }
}

pub data Reading { scale: Scale, number: Int, category: Category, mass: Tenths }
  where category.is_plausible(mass)

const number_taken_explanation =
  "This scale and number were already counted, with another category or mass. If the scale's "
    + "counter was reset, withdraw this upload, even if it counted nothing, before sending its log "
    + "under a new scale name."

pub table RejectionReason | explanation: Str {
  malformed_line          | "The line isn't CSV with one cell for each column."
  bad_scale               | "The scale's name isn't 1 to 64 printable ASCII characters."
  bad_number              | "The reading's number isn't a whole number."
  unknown_category        | "The category isn't M, F, C or B, or the name of one of those."
  bad_mass                | "The mass isn't in kilograms with one decimal, as in 82.0."
  too_light               | "The mass is below the category's plausible range."
  too_heavy               | "The mass is above the category's plausible range."
  number_taken            | number_taken_explanation
  cut_short               | "The log may have been cut short here. If it's whole, end it with a line break."
}

pub type Content = reading(Reading) | rejected(RejectionReason)

// `number` counts from 1 at the top of the file, as an editor does.
pub data Line { number: Int, text: Text, content: Content }

// Why a whole log is refused.
pub type BadLog = no_header | other_header(line: Int) | too_many_readings

// Where each column is. A log may have others, such as a time or a flight.
data Columns { count: Size, scale: Size, number: Size, category: Size, mass: Size }
  where scale < count, number < count, category < count, mass < count

// Each line is parsed by itself, so that a stray quote can't swallow the readings after it.
pub fn parse(log: Str) -> List<Line> {
  // Only the header and blank lines are left out.
  claim if succeeds {
    result.size == log.lines().count(text => not text.is_blank()) - 1
  }

  // Each of the others comes once, in order, and is read as it's written.
  claim if succeeds {
    every at in 0..log.lines().size {
      if has_reading_at(log.lines(), at) {
        any line in result { line.number == at + 1 }
      }
    }
  }

  claim if succeeds {
    every j in 0..result.size {
      every i in 0..j { result[i].number < result[j].number }
    }
  }

  claim if succeeds {
    header_of(log.lines()) is some(columns)
      and every line in result { line.is_from(log.lines(), log.ends_with("\n"), columns) }
  }

  // A log is refused for its headers or its length, and for nothing else.
  claim if header_of(log.lines()) is some(columns) {
    is_too_long = log.lines().count(text => not text.is_blank()) - 1 > 20_000
    if has_other_header(log.lines(), columns) {
      fails :other_header(_) or (is_too_long and fails :too_many_readings)
    } else if is_too_long {
      fails :too_many_readings
    } else {
      succeeds
    }
  } else {
    fails :no_header
  }

  texts = log.lines()
  var header: Columns? = none, lines = List<Line>()
  for at, text in texts {
    invariant texts[..at].count(each => not each.is_blank())
      == if header is none { 0 } else { lines.size + 1 }
    invariant if header is none { lines.is_empty() }
    invariant if header is some(columns) {
      header_of(texts) == columns
        and texts.find_where(each => not each.is_blank()) is some(first)
        and first < at
        and every line in lines { line.is_from(texts, log.ends_with("\n"), columns) }
        and not has_other_header(texts[..at], columns)
    } else {
      every each in texts[..at] { each.is_blank() }
    }

    // The next line's number is higher than any so far, which keeps them in order.
    invariant every line in lines { line.number <= at }

    // No reading above this line was left out.
    invariant every done in 0..at {
      if has_reading_at(texts, done) {
        any line in lines { line.number == done + 1 }
      }
    }

    if text.is_blank() { continue }
    if header is some(columns) {
      if lines.size == max_readings { fail BadLog.too_many_readings }
      if holds_other_header(text, columns) { fail BadLog.other_header(at + 1) }
      is_unended = at == texts.size - 1 and not log.ends_with("\n")
      content: Content = if is_unended and can_hide_a_cut(columns) {
        :rejected(:cut_short)
      } else {
        parse_line(text, columns)
      }

      lines.push(Line { number: at + 1, text: text.first_bytes(max_shown_bytes), content })
    } else {
      header = parse_header(text) else fail BadLog.no_header
    }
  }

  if header is none { fail BadLog.no_header }
  lines
}

// Whether a line could lose its end and still be read, as another reading. A cut shows if it takes
// a whole cell or a mass's decimal, but the start of a scale, a number or a category may be valid.
fn can_hide_a_cut(columns: Columns) -> Bool {
  last = columns.count - 1
  last == columns.scale or last == columns.number or last == columns.category
}

// Whether this line seems to hold the header of a log that was joined on, whose lines `columns`
// could misread. That header may have run into other lines, and so needn't be valid CSV any more.
fn holds_other_header(text: Str, columns: Columns) -> Bool {
  claim result == is_other_header(text, columns)

  holds_header = has_three_column_names(text)
    or (mentions_mass_column(text) and parse_line(text, columns) is not :reading(_))
  holds_header and parse_header(text) != columns
}

fn has_three_column_names(text: Str) -> Bool {
  claim result == names_three_columns(text)

  cells = cells_of(text) else return false
  spec written = cells_in(text) else []
  proof counts_the_same_names(cells, written)
  cells.count(cell => is_column_name(cell.trim())) >= 3
}

fn mentions_mass_column(text: Str) -> Bool {
  claim result == has_mass_kg(text)

  text.lower_ascii().contains("mass_kg")
}

fn is_column_name(name: Str) -> Bool {
  ["scale", "reading", "category", "mass_kg"].any(known => name.equals_no_case_ascii(known))
}

fn parse_header(text: Str) -> Columns? {
  claim result == columns_in(text)

  names = (try cells_of(text)).map(name => name.trim().lower_ascii())
  spec written = cells_in(text) else []
  proof finds_the_same_place(names, written, "scale")
  proof finds_the_same_place(names, written, "reading")
  proof finds_the_same_place(names, written, "category")
  proof finds_the_same_place(names, written, "mass_kg")
  Columns {
    count: names.size,
    scale: try only_place(names, "scale"),
    number: try only_place(names, "reading"),
    category: try only_place(names, "category"),
    mass: try only_place(names, "mass_kg"),
  }
}

// Returns none if the column is missing, or if there are two to choose from.
fn only_place(names: [Text], wanted: Str) -> Size? {
  if names.count(name => name == wanted) != 1 { return none }
  names.find_where(name => name == wanted)
}

// Returns none if the line isn't valid CSV.
fn cells_of(text: Str) -> List<Text>? {
  claim (result is none) == (cells_in(text) is none)
  claim if result is some(cells) and cells_in(text) is some(written) {
    cells.size == written.size and every at, cell in cells { cell.bytes == written[at] }
  }

  var reader = csv.reader(text, ',')
  reader.max_cells = max_columns
  has_row = reader.next() catch csv.ParseError(_) { return none }
  if has_row { reader.row } else { none }
}

fn parse_line(text: Str, columns: Columns) -> Content {
  claim result.is_read_from(text, columns)

  cells = cells_of(text) else return :rejected(:malformed_line)
  if cells.size != columns.count { return :rejected(:malformed_line) }

  scale = parse_scale(cells[columns.scale].trim()) else return :rejected(:bad_scale)
  number = parse_whole(cells[columns.number].trim()) else return :rejected(:bad_number)
  kind = category.named(cells[columns.category].trim()) else return :rejected(:unknown_category)
  mass = parse_tenths(cells[columns.mass].trim()) else return :rejected(:bad_mass)
  if mass < kind.lightest { return :rejected(:too_light) }
  if mass > kind.heaviest { return :rejected(:too_heavy) }
  :reading(Reading { scale, number, category: kind, mass })
}

fn parse_scale(text: Str) -> Scale? {
  claim (result is not none) == is_scale(text)
  claim if result is some(scale) { is_upper_case_of(scale, text) }

  if not text.bytes.all(byte => byte is ' '..='~') { return none }
  Scale.of(text.upper_ascii())
}

fn parse_whole(text: Str) -> Int? {
  claim result == number_in(text)

  if not text.bytes.all(byte => byte.is_digit()) { return none }
  text.to_int()
}

// The decimal is required. Without it, 25 could be a bag of 25 kg, one of 25 tenths, or the start
// of 25.7 in a file that was cut short.
fn parse_tenths(text: Str) -> Int? {
  claim result == tenths_in(text)

  (whole, fraction) = text.cut('.')
  tenth = try fraction
  if tenth.size != 1 or not tenth[0].is_digit() { return none }
  "{whole}{tenth}".to_int()
}
