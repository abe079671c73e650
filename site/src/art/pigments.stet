// The colors in the naturalist's box.

pub table Pigment | rgb: Str {
  paper           | "250 244 229"
  ink             | "52 40 36"
  ochre           | "232 168 38"
  lamplight       | "255 205 84"
  sand            | "216 190 138"
  sienna          | "176 98 52"
  umber           | "112 76 52"
  madder          | "192 56 48"
  rose            | "224 146 132"
  violet          | "132 108 156"
  indigo          | "48 60 112"
  cerulean        | "106 162 196"
  verdigris       | "84 158 146"
  sap             | "106 140 70"
  slate           | "104 116 132"
  stone           | "164 154 138"
}

pub fn Pigment.css(self, opacity: F64 = 1.0) -> Text { "rgb({@rgb} / {opacity.to_fixed(3)})" }
