fn lines_in(text: Str, whole_letter: Country? = "US") -> List<Text> {
  read(text, whole_letter).map(it => "{it.number} {it.part_number} {it.country}")
}

fn refusal(text: Str, whole_letter: Country? = "US") -> Text {
  _ = read(text, whole_letter) catch e { return e.reason }
  "accepted"
}

test "empty rows are skipped, and a line with no country takes the whole letter's" {
  text = "|\nPart number|Country\nA-1|\nA-2| mx\n | \n\n||\nA-3|CHINA\nA-9\n'=1|\n"
  expect lines_in(text.replace("|", each("\t", ",", ";", "|")))
    == ["3 A-1 US", "4 A-2 MX", "8 A-3 CN", "9 A-9 US", "10 =1 US"]
}

test "columns are found by their headings, and only a lone Part number needs no Country" {
  expect lines_in("\u{feff} COUNTRY,Notes,part  number\r\nca,x,\"A,1\"\r\n") == ["2 A,1 CA"]
  expect lines_in("Part number\nA-1\nA-2") == ["2 A-1 US", "3 A-2 US"]
  expect lines_in("Part number;Country\nA\nB,1\nB,2;CN\nB,3")
    == ["2 A US", "3 B,1 US", "4 B,2 CN", "5 B,3 US"]
  expect refusal("Part number,Origin\nA-1,China") == "Line 1: no column has the heading “country”."
  expect refusal("A-1,US\nA-2,US") == "Line 1: no column has the heading “part number”."
  expect refusal("Part number,Country,country\nA-1,,CN")
    == "Line 1: two columns have the heading “country”."
}

test "a country in the wrong column is refused, and isn't taken for a blank one" {
  text = each(
    "Part number,Notes,Country\nA-1,China",
    "Part number,Country\nA-1,,China",
    "Part number\nA-1,China",
    "Part number\nA-1\tChina",
  )
  expect refusal(text) == "Line 2: it doesn't have one cell for each heading."
}

test "a line that can't be read is refused with its number" {
  top = "Part number,Country\nA-1,US\n\n"
  expect refusal("{top}A-4,Narnia") == "Line 4: “Narnia” isn't a country's name or code."
  expect refusal("{top}A-4,", none)
    == "Line 4: it has no country, and none is chosen for the whole letter."
  for number in ["", "\u{ad}", "9".repeat(41)] {
    expect refusal("{top}{number},US") == "Line 4: the part number has to be 1 to 40 characters."
  }

  expect refusal("{top}\"A-4,US").starts_with("Line 4: ")
}

test "a sheet has from 1 to 1,000 lines" {
  expect read("Part number\n{"A\n\n".repeat(1000)}", "US").size == 1000
  expect refusal(each("", "Part number,Country\n,", "Part number\n{"A\n".repeat(1001)}"))
    == count_advice
}

test "every country is read from its name and from its code, in any case" {
  for code, name in countries.names {
    typed: List<Text> = [name, name.upper_ascii(), text_search.fold(name), code, code.lower_ascii()]
    expect read(write(typed.map(it => ("A-1", it))), none).map(line => Text(line.country))
      == List.filled(5, code)
  }

  expect lines_in("Part number,Country\nA-1,CÔTE D'IVOIRE") == ["2 A-1 CI"]
}

const awkward: List<Text> = [
  "A", "1", ",", ";", "|", "\t", "\n", "\r", "\"", "'", "=", "-", "@", " ",
]

test "what's written for the form is read as the same parts" (drawn: [[u8; 4]; 3]) {
  numbers = drawn
    .map(picks => picks.map(pick => awkward[Int(pick) % awkward.size]).join(""))
    .filter(number => can_be_seen(number))
  expect rows(write(numbers.map(number => (number, "")))).map(row => naming.key(row.part_number))
    == numbers.map(number => naming.key(number))
}
