// The paints on offer. They have names, since a painter's sheet may be printed in black and white.
pub table Color | label: Str | css: Literal {
  black         | "Black"    | "#1c1a19"
  white         | "White"    | "#ffffff"
  red           | "Red"      | "#d3222a"
  blue          | "Blue"     | "#1552c9"
  green         | "Green"    | "#0a7d3b"
  yellow        | "Yellow"   | "#ffe11a"
  orange        | "Orange"   | "#ee5a00"
  purple        | "Purple"   | "#7a2bb8"
  teal          | "Teal"     | "#008c9e"
  pink          | "Pink"     | "#e5308f"
  gray          | "Gray"     | "#666b72"
}
