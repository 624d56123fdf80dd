// The link that takes a friend to the same bridge, with the same goat.
import url
import ./bridge
import ./goat { Goat }

pub type Link = to(number: bridge.Number, goat: Goat?) | nowhere

// The address without its query or fragment.
pub fn bare(address: Str) -> Str {
  claim address.starts_with(result) and not result.has('?') and not result.has('#')
  claim result.size == address.size or address[result.size] is '?' | '#'

  address.cut('#').0.cut('?').0
}

pub fn write(address: Str, number: bridge.Number, goat: Goat) -> Text {
  claim result.starts_with("{bare(address)}?")
  claim parse(result) == some(Link.to(number, goat))

  query = url.build_query([
    url.Param { name: "bridge", value: "{number}" },
    url.Param { name: "goat", value: goat.name },
  ])
  "{bare(address)}?{query}"
}

// Returns none if the address is no link.
pub fn parse(address: Str) -> Link? {
  claim if not address.has('?') { result is none }

  query = try address.cut('#').0.cut('?').1
  digits = try url.find_param(query, "bridge")
  whole = digits.parse_digits(10) else return :nowhere
  number = bridge.Number.of(whole) else return :nowhere
  name = url.find_param(query, "goat") else return :to(number, none)
  :to(number, Goat.from_name(name))
}
