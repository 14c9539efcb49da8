import ../rules/tile { Diner }

pub const ink = "#3b1a12"
pub const china = "#fdf8ec"
pub const bare = "#efe4cc"
pub const groove = "#dccca9"
pub const lit_sauce = "#e8642c"
pub const pasta = "#f6d585"
pub const pasta_edge = "#6e2110"

// Neighboring rings differ a little, so that it's plain which tiles turn together.
pub fn sauce(ring: Int) -> Str {
  if ring % 2 == 0 { "#b5321c" } else { "#cb4626" }
}

pub table color_of(diner: Diner) -> Literal {
  :alba  => "#ffa3d1"
  :basil => "#8fe05a"
  :cleo  => "#62ccff"
  :dino  => "#b79aff"
}
