// A deal's returned cabin as a CSV file, for a spreadsheet.
import csv
import unicode
import ./aircraft { Place, Side }
import ./cabin { Cabin, condition_name }
import ./catalog { Class, Fixture, SeatModel }
import ./deal { Deal }
import ./inspection { Inspection }
import ./part { part_of }
import ./survey { Finding, Kind, Misfit, Name, Survey, install }

const first_cell = "Aircraft"
const headings: List<Text> = ["Station", "Side", "Part", "Class", "Condition"]
const byte_order_mark = "\u{feff}"
const max_lines_listed = 10

pub fn survey_file(deal: Deal) -> Text {
  var writer = csv.Writer.for_people(',')
  writer.write_row([first_cell, deal.airframe.serial(), deal.airframe.airline()])
  writer.write_row(headings)
  for unit in deal.returned_cabin().from_nose() {
    writer.write_row([
      "{unit.station}",
      unit.side.name,
      part_of(unit).label(),
      unit.row()?.class.label else "",
      condition_name(unit.is_worn),
    ])
  }

  // Excel garbles an accented name unless the file starts with this mark.
  text = writer.take_text()
  if text.char_count() == text.size { text } else { byte_order_mark + text }
}

pub type Field = serial | airline | station | side | part | class | condition

pub type Fault =
  | bad_quotes
  | not_aircraft
  | not_headings
  | missing(Field)
  | unknown(Field, Text)
  | extra(Text)
  | not_whole(Text)
  | fixture_with_class
  | misfit(Misfit)

pub data BadLine { key number: Int, fault: Fault }

// The first few bad lines are listed, and the rest are counted.
pub type Refusal = bad_lines(listed: List<BadLine>, unlisted: Int) | no_seats

// Lines are numbered as in the file, so a blank one counts.
pub fn read_survey(text: Str) -> Inspection {
  var reading = Reading {}, listed = List<BadLine>(), unlisted = 0
  for index, line in lines_of(text) {
    reading.add(line) catch fault {
      if listed.size < max_lines_listed {
        listed.push(BadLine { number: index + 1, fault })
      } else {
        unlisted += 1
      }
    }
  }

  if not listed.is_empty() { fail Refusal.bad_lines(listed, unlisted) }

  // Every line was good, so a file with no names is blank, and every unit can stand.
  (serial, airline) = reading.names else fail Refusal.no_seats
  survey = Survey.of(serial, airline, reading.findings) else fail Refusal.no_seats
  Inspection { airframe: :surveyed(survey), worn: reading.worn }
}

// Each line is parsed by itself, so that a stray quote spoils no other.
fn lines_of(text: Str) -> List<Text> {
  unmarked = text.strip_prefix(byte_order_mark) else text
  unmarked.replace("\r\n", "\n").replace("\r", "\n").lines().map(line => Text(line))
}

type Expected = aircraft | headings | unit

// What the good lines so far have said.
data Reading {
  next: Expected = :aircraft,
  names: (Name, Name)? = none,
  findings: List<Finding> = [],
  floor: Cabin = Cabin(),
  worn: Set<Place> = Set(),
}

fn Reading.add(edit self, line: Str) {
  cells = cells_of(line)
  if cells is some([]) { return }

  expected = @next
  @next = if expected == :aircraft { :headings } else { :unit }
  values = cells else fail Fault.bad_quotes
  match expected {
    :aircraft => @names = read_names(values)
    :headings => if values.map(it => it.lower_ascii()) != headings.map(it => it.lower_ascii()) {
      fail Fault.not_headings
    }
    :unit => @add_unit(values)
  }
}

// Leaves out the spaces around cells, and empty trailing cells. It's none if the quotes are wrong.
fn cells_of(line: Str) -> List<Text>? {
  strict = csv.repair(line, ',', csv.Leniency { quotes: :allow_bare, trim_around_quotes: true })
  rows = csv.rows(strict, ',') catch _ { return none }
  var cells = rows.flat_map(row => row.map(cell => Text(unicode.trim(cell))))
  while cells.last() == "" { _ = cells.pop() }
  cells
}

fn read_names(cells: [Text]) -> (Name, Name) {
  if not cells[0].equals_no_case_ascii(first_cell) { fail Fault.not_aircraft }
  if cells.get(3) is not none { fail Fault.extra(cells[cells.size - 1]) }
  (read_name(cells, 1, :serial), read_name(cells, 2, :airline))
}

fn read_name(cells: [Text], at: Size, field: Field) -> Name {
  Name.of(csv.unescape_formula(required(cells, at, field))) else fail Fault.missing(field)
}

fn Reading.add_unit(edit self, cells: [Text]) {
  if cells.size > headings.size { fail Fault.extra(cells[cells.size - 1]) }
  station = read_station(required(cells, 0, :station))
  side = one_of(Side.all, it => it.name, required(cells, 1, :side), :side)
  finding = Finding { station, side, kind: read_kind(cells) }
  is_worn =
    optional(cells, 4) is some(cell) and one_of([false, true], condition_name, cell, :condition)

  install(edit @floor, finding) catch misfit { fail Fault.misfit(misfit) }
  @findings.push(finding)
  if is_worn { _ = @worn.add(Place { station, side }) }
}

// A spreadsheet may write a whole number as 112.00.
fn read_station(cell: Str) -> Int {
  (whole, fraction) = cell.cut('.')
  if fraction is some(digits) and digits.bytes.any(it => it != '0') { fail Fault.not_whole(cell) }
  whole.to_int() else fail Fault.unknown(:station, cell)
}

fn read_kind(cells: [Text]) -> Kind {
  part = required(cells, 2, :part)
  if Fixture.all.first_where(it => part.equals_no_case_ascii(it.label)) is some(fixture) {
    if optional(cells, 3) is not none { fail Fault.fixture_with_class }
    return :fixture(fixture)
  }

  model = one_of(SeatModel.all, it => it.label, part, :part)
  :seats(model, one_of(Class.all, it => it.label, required(cells, 3, :class), :class))
}

fn optional(cells: [Text], at: Size) -> Text? {
  cell = try cells.get(at)
  if cell.is_empty() { none } else { cell }
}

fn required(cells: [Text], at: Size, field: Field) -> Text {
  optional(cells, at) else fail Fault.missing(field)
}

fn one_of<T: Copy>(choices: [T], name_of: fn(T) -> Text, cell: Str, field: Field) -> T {
  choices.first_where(it => cell.equals_no_case_ascii(name_of(it)))
    else fail Fault.unknown(field, cell)
}
