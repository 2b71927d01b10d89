// Lemmas for the claims in layout.stet.
part of layout

// Placing a link rounds off very little of it.
proof fn scaled_link(a: Point, b: Point, source: Point, scale: F64) {
  require a.x.abs() <= 1e4 and a.y.abs() <= 1e4 and b.x.abs() <= 1e4 and b.y.abs() <= 1e4
  require ((b.x - a.x) * (b.x - a.x) + (b.y - a.y) * (b.y - a.y) - 1.0).abs() <= 1e-9
  require source.x.abs() <= 1e6 and source.y.abs() <= 1e6 and 0.0 <= scale <= 100.0

  spec across = (source.x + b.x * scale) - (source.x + a.x * scale)
  spec down = (source.y + b.y * scale) - (source.y + a.y * scale)
  claim (across * across + down * down - scale * scale).abs() <= 1e-4

  scaled_step(b.x - a.x, b.y - a.y, across, down, scale)
}

// A step of one unit, scaled and then slightly rounded, is as long as the scale.
proof fn scaled_step(x: F64, y: F64, across: F64, down: F64, scale: F64) {
  require x.abs() <= 1.25 and y.abs() <= 1.25 and (x * x + y * y - 1.0).abs() <= 1e-9
  require 0.0 <= scale <= 100.0
  require (across - x * scale).abs() <= 1e-8 and (down - y * scale).abs() <= 1e-8
  claim (across * across + down * down - scale * scale).abs() <= 1e-4

  prove (across * across - x * x * (scale * scale)).abs() <= 1e-5
  prove (down * down - y * y * (scale * scale)).abs() <= 1e-5
}
