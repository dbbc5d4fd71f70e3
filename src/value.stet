// What a field means, apart from how any dialect spells it.
import ./number { Number }
import ./pattern { Shape }
import ./stamp { Stamp }

pub type Value =
  | missing
  | text(Text)
  | binary(List<u8>)
  | number(Number)
  | non_finite(NonFinite)
  | boolean(Bool)
  | stamp(Shape, Stamp)

pub spec fn Value.is_empty_text(self) -> Bool { self is :text(text) and text.size == 0 }

pub table NonFinite | spelling: Str {
  nan               | "NaN"
  infinity          | "Infinity"
  negative_infinity | "-Infinity"
}

pub fn NonFinite.parse(text: [u8]) -> NonFinite? {
  float = try text.to_inf_or_nan()
  if float.is_nan() { :nan } else if float > 0.0 { :infinity } else { :negative_infinity }
}
