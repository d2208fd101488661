import text_search
import unicode
import ./support/spellings { accepted }
import ./support/strays { Stray }

fn lines_in(text: Str, whole_letter: Country? = "US") -> List<Text> {
  read(text, whole_letter).map(it => "{it.number} {it.part_number} {it.country}")
}

fn refusal(text: Str, whole_letter: Country? = "US") -> Text {
  _ = read(text, whole_letter) catch e { return e.reason }
  "accepted"
}

test "empty rows are skipped, and a line with no country takes the whole letter's" {
  text = "|\nPart number|Country\nA-1|\nA-2| mx\n | \n\n||\nA-3|CHINA\nA-9\n'=1|\n"
  expect lines_in(text.replace("|", each("\t", ",", ";", "|")))
    == ["3 A-1 US", "4 A-2 MX", "8 A-3 CN", "9 A-9 US", "10 =1 US"]
}

test "columns are found by their headings, and only a lone Part number needs no Country" {
  expect lines_in("\u{feff} COUNTRY,Notes,part  number\r\nca,x,\"A,1\"\r\n") == ["2 A,1 CA"]
  expect lines_in("Part number\nA-1\nA-2") == ["2 A-1 US", "3 A-2 US"]
  expect lines_in("Part number;Country\nA\nB,1\nB,2;CN\nB,3")
    == ["2 A US", "3 B,1 US", "4 B,2 CN", "5 B,3 US"]
  expect refusal("Part number,Origin\nA-1,China") == "Line 1: no column has the heading “country”."
  expect refusal("A-1,US\nA-2,US") == "Line 1: no column has the heading “part number”."
  expect refusal("Part number,Country,country\nA-1,,CN")
    == "Line 1: two columns have the heading “country”."
}

test "a country in the wrong column is refused, and isn't taken for a blank one" {
  text = each(
    "Part number,Notes,Country\nA-1,China",
    "Part number,Country\nA-1,,China",
    "Part number\nA-1,China",
    "Part number\nA-1\tChina",
  )
  expect refusal(text) == "Line 2: it doesn't have one cell for each heading."
}

test "only a row that would be one cell is split at its tabs, and not at those in quotes" {
  top = "Part number,Country\n"
  expect lines_in("{top}\"A\t1\",MX\n\tA2\t,\n\"A\t3\"\n\t\t\n\"A,4\"\tCN\nÄ;5\t\"CA\"")
    == ["2 A\t1 MX", "3 A2 US", "4 A\t3 US", "6 A,4 CN", "7 Ä;5 CA"]
  expect lines_in("Part number\n\"A,1\"\n\"A;2\"\n\"A;3\"") == ["2 A,1 US", "3 A;2 US", "4 A;3 US"]
  expect lines_in("{top}\"A,'@1\"\tCN\n\"A,'@2\",CN") == ["2 A,@1 CN", "3 A,@2 CN"]
  expect lines_in("Part number\tCountry\nA,1\nA;2\tCN") == ["2 A,1 US", "3 A;2 CN"]
  expect refusal("{top}A,1\tChina")
    .starts_with("Line 2: the app doesn't know the spelling “1\tChina”")
  expect refusal("Part number,Notes,Country\nA-1\tChina")
    == "Line 2: it doesn't have one cell for each heading."
}

const mixed = "the row mixes tabs with another separator."

test "a part number can't have a tab inside it that wasn't in quotes, though other cells can" {
  for row in ["A\t1,MX", "A\t2,", "3/8\"\tChina,", "A\t\"China\",", "A\t{"9".repeat(40)},Narnia"] {
    expect refusal("Part number,Country\n\"B\n1\",US\n\"B\t2\",US\n\n{row}\nC,Narnia")
      == "Line 6: {mixed}"
  }

  expect refusal("Country;Part number\n\"US\";A\tChina") == "Line 2: {mixed}"
  expect lines_in("Notes,Part number,Country\nx\ty,\"A\t1\",South\tKorea") == ["2 A\t1 KR"]
}

test "a quote is an ordinary character unless it starts its cell" {
  top = "Part number,Country\n"
  expect lines_in("{top}3/8\"\tCN\n1/2\"\t\"MX\"\n\"A,\"\"\"\tCA\nB\"\"\r\nC;\"1,CN")
    == [`2 3/8" CN`, `3 1/2" MX`, `4 A," CA`, `5 B"" US`, `6 C;"1 CN`]
  expect lines_in("Part number\n3/8\"\n1/2\"") == [`2 3/8" US`, `3 1/2" US`]
  expect lines_in("Part number,Notes,Country\nA,see\t\"x,CN\nB,y\",MX") == ["2 A CN", "3 B MX"]
  expect lines_in("\u{feff}\"Size, in\",Part number,Max 9\",Country\n1\",A,2\",CN") == ["2 A CN"]
}

test "a cell with only spaces before its quote is refused, and so is a lone CR" {
  top = "Part number,Country\n3/8\",CN\n"
  for row in [` "A",US`, "\u{a0}\"A\",US", "A,\t\"US\"", "A\t \"Korea, South\""] {
    expect refusal(top + row) == "Line 3: an unquoted cell contains a quote."
  }

  expect refusal("{top}A\"\rB\",US") == "Line 3: a CR isn't followed by an LF."
}

const joined = "a quote there seems to join rows."

test "a cell with a line break is refused once it has as many separators and tabs as the headings" {
  top = "\n,\nNotes,Part number,Country\n"
  for notes in ["a,\nb", "a,b,c", "a\t\nb;|;"] {
    expect lines_in("{top}\"{notes}\",A,CN") == ["4 A CN"]
  }

  for notes in ["a,\nb,c", "a,\r\nb\tc", "a\t\t\rb"] {
    expect refusal("{top}\"{notes}\",A,CN") == "Line 4: {joined}"
  }

  expect refusal("Part number\nA\n\"B\nC\"") == "Line 3: {joined}"
}

test "ditto marks in several columns can't hide a join between them" {
  expect refusal("Part number,Notes,Maker,Size,Country\nA,x,\",9,CN\nB,\",\",\",MX")
    == "Line 2: {joined}"
  expect refusal("Notes;Part number;Size;Country\nx\";\"A;9;CN\nx\";\";9\";MX")
    == "Line 2: {joined}"
  expect lines_in("Part number,Notes,Maker,Country\nA,\"a,b,\nc\",\"Acme, Inc.\",CN") == ["2 A CN"]
}

test "a join that's the same text as a cell of two lines is read as that cell" {
  expect lines_in("Country,Part number\nChina,\"\nA-2\"") == ["2 A-2 CN"]
}

test "a join is refused at its own cell's line, unless a row above it can't be split" {
  top = "Notes,Part number,Country\n"
  expect refusal("{top}x,A,Narnia\n\"a\nb\",\"B,CN\nx,C\",MX") == "Line 4: {joined}"
  expect refusal("{top}\",A,CN\nx,B\" x,MX") == "Line 2: {joined}"
  expect refusal("Part number,Country,\"Notes\nA,CN,17\"\nB,MX,x") == "Line 1: {joined}"
  expect refusal("{top}A,CN\n\",B,CN\n\",C,MX")
    == "Line 2: it doesn't have one cell for each heading."
  expect refusal("{top}\",A,CN\nx,B,MX") == "Line 2: a quote isn't closed."
}

test "a line that can't be read is refused with its number" {
  top = "Part number,Country\nA-1,US\n\n"
  expect refusal("{top}A-4,Narnia")
    == "Line 4: the app doesn't know the spelling “Narnia”, but a two-letter code will do."
  expect refusal("{top}A-4,", none)
    == "Line 4: it has no country, and none is chosen for the whole letter."
  for number in ["", "\u{ad}", "9".repeat(41)] {
    expect refusal("{top}{number},US") == "Line 4: the part number has to be 1 to 40 characters."
  }

  expect refusal("{top}\"A-4,US").starts_with("Line 4: ")
}

test "a sheet has from 1 to 1,000 lines" {
  expect read("Part number\n{"A\n\n".repeat(1000)}", "US").size == 1000
  expect refusal(each("", "Part number,Country\n,", "Part number\n{"A\n".repeat(1001)}"))
    == count_advice
}

test "every country is read from its name and from its code, in any case" {
  for code, name in countries.names {
    typed: List<Text> = [name, name.upper_ascii(), text_search.fold(name), code, code.lower_ascii()]
    expect read(write(typed.map(it => ("A-1", it))), none).map(line => Text(line.country))
      == List.filled(5, code)
  }

  expect lines_in("Part number,Country\nA-1,CÔTE D'IVOIRE") == ["2 A-1 CI"]
}

// The whole letter is from Antarctica, to show up a line that falls back on it.
fn filed_under(country: Str) -> Text? {
  lines = read(write([("A-1", Text(country))]), "AQ") catch _ { return none }
  Text(lines[0].country)
}

test "each accepted spelling stands for its own country alone, whatever its case and accents" {
  for (spelling, code) in accepted() {
    for typed in [spelling, unicode.upper(spelling), unicode.lower(spelling), "{spelling}\u{301}"] {
      expect (typed, filed_under(typed)) == (typed, some(code))
    }
  }
}

test "codes that look alike are told apart" {
  typed = "AUS AUT CAN CHE CHN DEU KOR PRK SVK SVN u.s.a. UK Turkey".words().list()
  expect typed.filter_map(it => filed_under(it)).map(code => countries.name_of(code)).join(", ")
    == "Australia, Austria, Canada, Switzerland, China, Germany, South Korea, North Korea, Slovakia, Slovenia, United States, United Kingdom, Türkiye"
}

test "no other two or three letters are accepted, and nor is a spelling that's cut short or added to" {
  known = Set.of(accepted().map(it => text_search.fold(it.0)))
  letters: List<Text> = List.filled_by(26, i => "{Char(u8(97 + i))}")
  pairs = letters.flat_map(first => letters.map(second => first + second))
  var others = pairs + pairs.flat_map(pair => letters.map(third => pair + third))
  for spelling in known {
    others.extend([
      Text(spelling.first_bytes(spelling.size - 1).trim()),
      "{spelling}.",
      "{spelling}/mx",
    ])
    others.extend(spelling.words().list().map(word => Text(word)))
  }

  expect others.filter(it => not known.has(it) and filed_under(it) is not none) == []
}

const awkward: List<Text> = [
  "A", "1", ",", ";", "|", "\t", "\n", "\r", "\"", "'", "=", "-", "@", " ",
]

test "what's written for the form can be filed as the same parts" (drawn: [[u8; 4]; 3]) {
  numbers = drawn
    .map(picks => picks.map(pick => awkward[Int(pick) % awkward.size]).join(""))
    .filter(number => can_be_seen(number))
  country = each("", "Mexico")
  found = unchecked_lines(write(numbers.map(number => (number, country))))
  expect found.map(line => line.valid_part_number().map(number => naming.key(number)))
    == numbers.map(number => some(naming.key(number)))
}

// ## Sheets whose rows come from different places

table Divider | text: Str {
  comma       | ","
  semicolon   | ";"
  bar         | "|"
  tab         | "\t"
}

type Columns = number_first | country_first | notes_between

// `code` is what it's filed under when the whole letter is from the US.
table Origin | written: Str | code: Str {
  blank      | ""           | "US"
  named      | " Mexico"    | "MX"
  coded      | "chn"        | "CN"
  unknown    | "Korea"      | ""
}

data DrawnRow {
  number: [u8; 3],
  is_in_inches: Bool,
  origin: Origin,
  is_pasted: Bool,
  is_all_quoted: Bool,
}

fn arranged(columns: Columns, number: Text, notes: Text, country: Text) -> List<Text> {
  match columns {
    :number_first => [number, country]
    :country_first => [country, number]
    :notes_between => [number, notes, country]
  }
}

fn DrawnRow.part_number(self) -> Text {
  "P{@number.map(pick => awkward[Int(pick) % awkward.size]).join("")}9{if @is_in_inches { "\"" } else { "" }}"
}

fn DrawnRow.between(self, divider: Divider) -> Text {
  if @is_pasted { "\t" } else { divider.text }
}

// A cell has quotes only if it needs them, unless the whole row does. An inch mark needs none, but
// a quote after a tab could be the start of a pasted cell.
fn DrawnRow.has_quotes_around(self, text: Str, divider: Divider) -> Bool {
  special: List<Text> = [@between(divider), divider.text, "\t\"", "\t \"", "\r", "\n"]
  @is_all_quoted or special.any(it => text.contains(it))
}

fn DrawnRow.text(self, columns: Columns, divider: Divider) -> Text {
  arranged(columns, @part_number(), "Canada", @origin.written)
    .map(text => {
      if @has_quotes_around(text, divider) { "\"{text.replace("\"", "\"\"")}\"" } else { text }
    })
    .join(@between(divider))
}

fn DrawnRow.seems_joined(self, columns: Columns, divider: Divider) -> Bool {
  number = @part_number()
  pieces = number.replace(divider.text, "\t").split('\t').list()
  (number.has('\n') or number.has('\r')) and pieces.size >= arranged(columns, "", "", "").size
}

test "each line gets its own part and country, whether it has tabs or the headings' separator" (
  divider: Divider,
  columns: Columns,
  has_returns: Bool,
  drawn: [DrawnRow; 3],
) {
  var text = arranged(columns, "Part number", "Notes", "Country").join(divider.text)
  var expected = List<Text>(), joins = List<Text>(), problems = List<Text>()
  for row in drawn {
    text += if has_returns { "\r\n" } else { "\n" }
    line = text.bytes.count(byte => byte == '\n') + 1
    text += row.text(columns, divider)

    // A ' that keeps a spreadsheet from running a formula isn't part of the number.
    number = csv.unescape_formula(row.part_number())
    expected.push("{line} {naming.key(number)} {row.origin.code}")
    if row.seems_joined(columns, divider) {
      joins.push("Line {line}: {joined}")
    } else if number.has('\t') and not row.has_quotes_around(row.part_number(), divider) {
      problems.push("Line {line}: {mixed}")
    } else if row.origin is :unknown {
      problems.push("Line {line}: the app doesn't know the spelling “Korea”")
    }
  }

  if (joins + problems).first() is some(problem) {
    expect refusal(text).starts_with(problem)
  } else {
    expect read(text, "US").map(it => "{it.number} {naming.key(it.part_number)} {it.country}")
      == expected
  }
}

// A quote that opens before some text and closes in the same row isn't stray, as in "Acme, 17".
fn has_cell_in_quotes(row: [Stray]) -> Bool {
  at = row.find(:unclosed) else return false
  row[at..].any(it => it is :inch_mark | :ditto)
}

test "wherever quotes stray, each row keeps its own country or the letter is refused" (
  divider: Divider,
  is_country_first: Bool,
  drawn: [(Stray, Stray, Stray, Bool); 3],
) {
  (at, codes) = (if is_country_first { 0 } else { 3 }, ["CN", "MX", "CA"])
  var top: List<Text> = ["Notes", "Part number", "Size"]
  top.insert(at, "Country")
  var text = top.join(divider.text), expected = List<Text>()
  for i, (notes, number, size, is_pasted) in drawn {
    if has_cell_in_quotes([notes, number, size]) { return }
    var cells: List<Text> = [notes.on("x"), number.on("A-{i}"), size.on("9")]
    cells.insert(at, codes[i])
    text += "\n{cells.join(if is_pasted { "\t" } else { divider.text })}"
    expected.push("{i + 2} {number.on("A-{i}")} {codes[i]}")
  }

  found = lines_in(text) catch _ {
    expect drawn.any(row => row.0.opens_cell or row.1.opens_cell or row.2.opens_cell)
    return
  }

  expect found == expected
}

test "a lone part number reads as its whole row would, in any order of the headings" (
  divider: Divider,
  columns: Columns,
  row: DrawnRow,
) {
  top = arranged(columns, "Part number", "Notes", "Country").join(divider.text)
  number = if row.has_quotes_around(row.part_number(), divider) or row.part_number().has('\t') {
    "\"{row.part_number().replace("\"", "\"\"")}\""
  } else {
    row.part_number()
  }

  (lone, whole) =
    ("{top}\n{number}", "{top}\n{arranged(columns, number, "", "").join(divider.text)}")
  expect refusal(lone) == refusal(whole)
  if refusal(whole) == "accepted" { expect lines_in(lone) == lines_in(whole) }
}
