// Paints shapes for one pixel. There are no images: everything that stands in the hill is a few
// discs, boxes and lines, so it stays sharp at any zoom.
import shading { Rgb, Rgba, Vec2, saturate, transparent, vec2 }

// `at` is the pixel's place, and `blur` its width, in the units that the shapes are given in.
// `paint` is premultiplied.
pub data Brush { at: Vec2, blur: F32, paint: Rgba = transparent }

// Paints a shape, given how far outside it the pixel is.
pub fn Brush.cover(edit self, distance: F32, color: Rgb) {
  @paint = @paint.mix(color.opaque(), saturate(0.5 - distance / @blur))
}

pub fn Brush.disc(edit self, center: Vec2, radius: F32, color: Rgb) {
  @cover((@at - center).length() - radius, color)
}

pub fn Brush.oval(edit self, center: Vec2, radii: Vec2, color: Rgb) {
  @cover(from_oval(@at - center, radii), color)
}

pub fn Brush.box(edit self, center: Vec2, half_size: Vec2, color: Rgb) {
  @cover(from_box(@at - center, half_size, 0.04), color)
}

// A line with round ends, whose radius goes evenly from `radius` to `end_radius`.
pub fn Brush.line(edit self, from: Vec2, to: Vec2, radius: F32, end_radius: F32, color: Rgb) {
  along = saturate((@at - from).dot(to - from) / (to - from).length_squared())
  @cover((@at - from.mix(to, along)).length() - radius - (end_radius - radius) * along, color)
}

// What has been painted, under this light.
pub fn Brush.lit(self, light: Rgb) -> Rgba { @paint * light.opaque() }

pub fn from_oval(offset: Vec2, radii: Vec2) -> F32 {
  ((offset / radii).length() - 1) * min(radii.x, radii.y)
}

pub fn from_box(offset: Vec2, half_size: Vec2, rounding: F32) -> F32 {
  past = offset.abs() - half_size + rounding
  past.max(vec2(0, 0)).length() + min(max(past.x, past.y), 0) - rounding
}
