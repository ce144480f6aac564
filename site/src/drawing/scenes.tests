import ../rules/helpers { job_with, outside }

test "features that share a place don't overlap, and stay in it" {
  job = job_with(List.filled(each(1..=10), outside("pin", :front)))
  glyphs = glyphs_on(job, :side(:front))
  for i, glyph in glyphs {
    expect max(glyph.middle.x.abs(), glyph.middle.y.abs()) + glyph.radius < 8.0 / 6.0
    for other in glyphs[..i] {
      gap = glyph.middle.plus(other.middle, times: -1.0)
      expect max(gap.x.abs(), gap.y.abs()) > glyph.radius + other.radius
    }
  }
}
