// Flat sketches of the garments, in their fabrics' colors.
import ../../share/looks { Color, Shape }

// Each is drawn in a square of 64 units.
table outline(shape: Shape) -> Literal {
  :jacket   => "M26 7 16 11Q13 12 12.5 16L8 48 14 49 19 24 20 36 18 53 30 55 32 51 34 55 46 53 44 36 45 24 50 49 56 48 51.5 16Q51 12 48 11L38 7Q32 9 26 7Z"
  :coat     => "M27 3 18 7Q15 8 14.5 12L10 40 16 41 20 19 21 30 17 61H47L43 30 44 19 48 41 54 40 49.5 12Q49 8 46 7L37 3Q32 5 27 3Z"
  :vest     => "M26 10 20 12Q22 24 16 28L18 40 17 50 28 55 32 49 36 55 47 50 46 40 48 28Q42 24 44 12L38 10 32 28Z"
  :shirt    => "M27 8 17 12Q14 13 13 17L7 44 8 48 14 49 19 26V52Q32 59 45 52V26L50 49 56 48 57 44 51 17Q50 13 47 12L37 8Z"
  :knit     => "M26 10 17 13Q13 15 12 20L7 50 13 51 19 27V53H45V27L51 51 57 50 52 20Q51 15 47 13L38 10Q32 15 26 10Z"
  :dress    => "M26 3 22 4Q24 12 21 16L25 26Q17 42 14 59 32 64 50 59 47 42 39 26L43 16Q40 12 42 4L38 3Q32 15 26 3Z"
  :skirt    => "M22 12H42V17Q48 32 52 51 32 57 12 51 16 32 22 17Z"
  :trousers => "M22 4H42L44 16 47 60H35L32 23 29 60H17L20 16Z"
  :scarf    => "M23 7Q32 2 41 7 46 15 39 23L45 50 35 52 32 33 30 58H19L25 23Q18 15 23 7Z"
}

table seams(shape: Shape) -> Literal {
  :jacket   => "M26 7 23 16 26 17 24.5 19 32 35 39.5 19 38 17 41 16 38 7M26 7 32 29 38 7M32 35V51M22 44h6M36 44h6"
  :coat     => "M27 3 23 12 32 26 41 12 37 3M27 3 32 19 37 3M21 30H43M21 33H43M34 33V61M22 40l4 5M42 40l-4 5"
  :vest     => "M32 28V49M21 41h6M37 41h6M34 33h.5M34 38h.5M34 43h.5"
  :shirt    => "M27 8 25 14 29 17 32 13 35 17 39 14 37 8M27 8 32 13 37 8M32 13V55M36 24h6v5h-6ZM7 44l8 1M57 44l-8 1"
  :knit     => "M24 11Q32 19 40 11M19 49H45M8 46l6 1M56 46l-6 1M26 22V46M32 22V46M38 22V46"
  :dress    => "M25 26H39M24 29H40M28 32 24 58M36 32 40 58"
  :skirt    => "M22 17H42M26 20 21 52M32 20V53M38 20 43 52"
  :trousers => "M22 8H42M32 8V20M25 8 21 15M39 8 43 15M25.5 20 23 58M38.5 20 41 58"
  :scarf    => "M27 9Q32 6 37 9 37 15 32 19 27 15 27 9M25 23 32 19M32 19 39 23M32 24V33M20 54H30M35 48 44 46"
}

pub view Garment(shape: Shape, color: Color) {
  <svg class="garment" viewBox="0 0 64 64" aria-hidden="true">
    <Flat shape={shape} color={color}/>
  </svg>
}

// The same sketch, for use inside a larger drawing.
pub view Flat(shape: Shape, color: Color) {
  <g class="flat color-{color.name}">
    <path class="outline" d={outline(shape)}/>
    <path class="seams" d={seams(shape)}/>
  </g>
}

pub view Swatch(color: Color) {
  <span class="swatch color-{color.name}" aria-hidden="true"></span>
}

// A swatch with pinked edges, for use inside a larger drawing. Its middle is at the origin.
pub view Patch(color: Color) {
  <path
    class="outline color-{color.name}"
    d="M-18-14l3-3 3 3 3-3 3 3 3-3 3 3 3-3 3 3 3-3 3 3 3-3 3 3V14l-3 3-3-3-3 3-3-3-3 3-3-3-3 3-3-3-3 3-3-3-3 3-3-3Z"
  />
}
