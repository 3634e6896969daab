// What the arms and sleeves are called.
import ./rules/fits { Fit, Sleeve, Spot }

// Each sleeve has its own knit, in this order from the left.
pub table Knit | title: Str | color: Literal | trim: Literal {
  stripes      | "Stripes"  | "#d9544d"      | "#fbeedb"
  spots        | "Spots"    | "#f0b63f"      | "#7c4a12"
  zigzag       | "Zigzag"   | "#35967d"      | "#e0f7d4"
  argyle       | "Argyle"   | "#47589e"      | "#f3b5c3"
  hearts       | "Hearts"   | "#f6bfcb"      | "#c7314f"
  cable        | "Cable"    | "#8ba648"      | "#455c1c"
  waves        | "Waves"    | "#63b9de"      | "#f2fbff"
  tartan       | "Tartan"   | "#96304c"      | "#f0b63f"
  lace         | "Lace"     | "#f7f1e5"      | "#a08a70"
  stars        | "Stars"    | "#5c3f94"      | "#ffe28a"
  checks       | "Checks"   | "#ee8a3c"      | "#fbeedb"
  rib          | "Rib"      | "#96a8b5"      | "#4c6070"
}

pub fn knit_of(sleeve: Sleeve) -> Knit { Knit.all[sleeve] }

// A spot's name, as it's written in the middle of a sentence.
pub table name_of(spot: Spot) -> Text {
  :arm(arm)       => "arm {arm + 1}"
  :sleeve(sleeve) => knit_of(sleeve).title
}

// The same, as it's written on a label or at the start of a sentence.
pub table title_of(spot: Spot) -> Text {
  :arm(arm)       => "Arm {arm + 1}"
  :sleeve(sleeve) => knit_of(sleeve).title
}

pub fn ends_of(fit: Fit) -> Text {
  "{name_of(:arm(fit.arm))} and {name_of(:sleeve(fit.sleeve))}"
}
