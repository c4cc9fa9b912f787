// How a fabric or a style is drawn. None of this affects what falls.

// The stylesheet has a class for each, such as `color-camel`.
pub table Color | label: Str {
  ivory         | "Ivory"
  sand          | "Sand"
  camel         | "Camel"
  saffron       | "Saffron"
  rust          | "Rust"
  bordeaux      | "Bordeaux"
  blush         | "Blush"
  plum          | "Plum"
  sky           | "Sky"
  navy          | "Navy"
  forest        | "Forest"
  sage          | "Sage"
  gray          | "Gray"
  black         | "Black"
}

pub table Shape | label: Str {
  jacket        | "Jacket"
  coat          | "Coat"
  vest          | "Vest"
  shirt         | "Shirt"
  knit          | "Knit"
  dress         | "Dress"
  skirt         | "Skirt"
  trousers      | "Trousers"
  scarf         | "Scarf"
}
