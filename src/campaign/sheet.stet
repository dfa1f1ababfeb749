// The format of the game master's files: sections that begin with a [heading], most of which hold
// a table with | between its columns.

// What's wrong with a file, in words for whoever wrote it.
pub data Mistake { line: Int? = none, message: Text }

// No table needs a larger number, and sums and products of these fit in an Int.
pub const max_amount = 1_000_000

pub type Amount = Int where 0 <= it <= max_amount

pub data Line { number: Int, text: Text }

pub type Sheet { sections: Map<Text, List<Line>> }

// A row of a table. `cells` has those that aren't blank, by their column's name.
pub type Row { pub readonly line: Int, cells: Map<Text, Text> }

// Splits a file into its sections, which have to be among `headings`.
pub fn parse(text: Str, headings: [Str]) -> Sheet {
  var sections = Map<Text, List<Line>>(), current: Text? = none
  for index, untrimmed in text.trim_prefix("\u{feff}").lines() {
    number = index + 1
    line = untrimmed.trim()
    if line.is_empty() or line.starts_with("#") { continue }
    if line.starts_with("[") {
      heading = line.trim_prefix("[").trim_suffix("]")
      if not headings.has(heading) {
        fail Mistake { line: number, message: "{line} isn't one of: {headings.join(", ")}" }
      }

      if sections.has(heading) {
        fail Mistake { line: number, message: "{line} appears twice" }
      }

      sections[heading] = []
      current = heading
    } else {
      heading = current
        else fail Mistake { line: number, message: "expected a heading such as [{headings[0]}]" }
      sections.get_or_insert(heading, []).push(Line { number, text: line })
    }
  }

  Sheet { sections }
}

// The lines of a section, apart from blank ones and comments. There are none if it's missing.
pub fn Sheet.lines(self, heading: Str) -> List<Line> {
  if @sections.get(heading) is some(lines) { lines } else { [] }
}

// Reads a section as a table, whose first line names some of `columns`, in any order.
pub fn Sheet.rows(self, heading: Str, columns: [Str]) -> List<Row> {
  lines = @lines(heading)
  header = lines.first() else return []
  names = header.cells()
  for index, name in names {
    if not columns.has(name) {
      fail header.mistake("the column \"{name}\" isn't one of: {columns.join(", ")}")
    }

    if names[..index].has(name) { fail header.mistake("the column \"{name}\" appears twice") }
  }

  lines[1..].map(line => line.to_row(names))
}

// Reads a table that has exactly one row.
pub fn Sheet.only_row(self, heading: Str, columns: [Str]) -> Row {
  rows = @rows(heading, columns)
  [row] = rows else fail Mistake { message: "expected a [{heading}] table with one row" }
  row
}

// Reads a table in which each row has a name of its own.
pub fn Sheet.named_rows(self, heading: Str, columns: [Str]) -> List<Row> {
  rows = @rows(heading, columns)
  var names = Set<Text>()
  for row in rows {
    name = row.text("name")
    if names.has(name) {
      fail row.mistake("name", "an earlier row is also called \"{name}\"")
    }

    names.add(name)
  }

  rows
}

pub fn Line.mistake(self, message: Str) -> Mistake { Mistake { line: @number, message } }

fn Line.cells(self) -> List<Text> { @text.split('|').map(cell => "{cell.trim()}") }

fn Line.to_row(self, names: [Text]) -> Row {
  var cells = Map<Text, Text>()
  for index, cell in @cells() {
    if cell.is_empty() { continue }
    name = names.get(index) else fail @mistake("this row has more cells than the table has columns")
    cells[name] = cell
  }

  Row { line: @number, cells }
}

pub fn Row.mistake(self, column: Str, message: Str) -> Mistake {
  Mistake { line: @line, message: "{column}: {message}" }
}

pub fn Row.has(self, column: Str) -> Bool { @cells.has(column) }

pub fn Row.text(self, column: Str) -> Text {
  @cells.get(column) else fail @mistake(column, "this can't be blank")
}

pub fn Row.text_or(self, column: Str, blank: Str) -> Text {
  if @cells.get(column) is some(cell) { cell } else { blank }
}

pub fn Row.number(self, column: Str, low: Amount = 0, high: Amount = max_amount) -> Amount {
  if parse_amount(@text(column)) is some(number) and low <= number <= high { return number }
  fail @mistake(column, "expected a number from {low} to {high.with_commas()}")
}

pub fn Row.number_or(self, column: Str, blank: Amount, high: Amount = max_amount) -> Amount {
  if @has(column) { @number(column, high: high) } else { blank }
}

// The items of a cell that has semicolons between them.
pub fn Row.items(self, column: Str) -> List<Text> {
  cell = @cells.get(column) else return []
  cell.split(';').map(item => "{item.trim()}").filter(item => not item.is_empty())
}

// Reads a cell such as "light rain 2; fog 1". Returns each item's position in `names`, and the word
// that follows it.
pub fn Row.pairs(self, column: Str, names: [Text]) -> List<(Size, Text)> {
  var pairs = List<(Size, Text)>()
  for item in @items(column) {
    (name, some(value)) =
      item.cut_last(' ') else fail @mistake(column, "expected an amount after {item}")
    position = @find_name(column, name.trim(), names)
    if pairs.any(pair => pair.0 == position) { fail @mistake(column, "{name} appears twice") }
    pairs.push((position, value))
  }

  pairs
}

// Returns the position in `names` of a name that's written in this column.
pub fn Row.find_name(self, column: Str, name: Str, names: [Text]) -> Size {
  names.find_where(known => known == name)
    else fail @mistake(column, "\"{name}\" isn't one of: {names.join(", ")}")
}

pub fn parse_amount(text: Str) -> Amount? { Amount.of(try text.parse_digits(10)) }
