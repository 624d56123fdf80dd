// The link that takes a friend to the same bridge, with the same goat.
import ./bridge
import ./goat { Goat }

// The address without its query or fragment.
pub fn bare(address: Str) -> Str { address.cut('#').0.cut('?').0 }

pub fn write(address: Str, number: bridge.Number, goat: Goat) -> Text {
  "{bare(address)}?bridge={number}&goat={goat.name}"
}
