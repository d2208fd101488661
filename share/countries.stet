// The countries and territories of ISO 3166. Each line of the list has a code and a name.

const list: Str = embed "countries.txt"

// By code, in the order of their names.
pub const names: Map<Text, Text> = Map.of(list.lines(), line => {
  (code, name) = line.cut(' ')
  (Text(code), Text(name else panic("each line has a name")))
})

pub type Country = Text where names.has(it), "Choose a country."

pub fn name_of(country: Country) -> Text { names.get(country) else panic("a Country is listed") }

expect name_of("MX") == "Mexico" and Country.of("mx") is none
