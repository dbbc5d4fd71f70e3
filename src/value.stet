// What a field means, apart from how any dialect spells it.
import ./column_type { ColumnType }
import ./number { Number }
import ./pattern { Shape }
import ./stamp { Stamp }

pub type Value =
  | missing
  | text(Text)
  | binary(List<u8>)
  | number(Number)
  | non_finite(NonFinite)
  | boolean(Bool)
  | stamp(Shape, Stamp)

pub spec fn Value.is_empty_text(self) -> Bool { self is :text(text) and text.size == 0 }

// Whether the value is of the type's kind, at any size, and has no spare zeros that could make it
// seem too precise.
pub spec fn Value.is_read_as(self, column_type: ColumnType) -> Bool {
  match (self, column_type) {
    (:missing, _) | (:text(_), :text(_)) | (:binary(_), :binary(_)) | (:boolean(_), :boolean) =>
      true
    (:non_finite(_), :integer(_, _) | :decimal(_, _) | :any_decimal | :float(_)) => true
    (:number(_), :any_decimal) => true
    (:number(number), :integer(_, _) | :float(_)) => number.scale == 0 or number.units() % 10 != 0
    (:number(number), :decimal(_, scale)) => number.scale <= scale or number.units() % 10 != 0
    (:stamp(shape, stamp), :stamp(declared, _, _)) => shape == declared and stamp.is_well_formed()
    else => false
  }
}

pub table NonFinite | spelling: Str {
  nan               | "NaN"
  infinity          | "Infinity"
  negative_infinity | "-Infinity"
}

pub fn NonFinite.parse(text: [u8]) -> NonFinite? {
  float = try text.to_inf_or_nan()
  if float.is_nan() { :nan } else if float > 0.0 { :infinity } else { :negative_infinity }
}
