// Says that repeating stitches repeats their names.
part of wording

proof fn repeated_names(stitches: [model.Stitch], times: Int) {
  claim names(repeated(stitches, times)) == repeated(names(stitches), times)

  if times > 0 { repeated_names(stitches, times - 1) }
}

proof fn keeps_names(stitches: [model.Stitch], times: Int) {
  claim names(model.as_repeat(stitches)) == names(stitches)
  claim names(repeated(model.as_repeat(stitches), times)) == repeated(names(stitches), times)
}

spec fn side_names(part: Part, repeats: Int) -> [Name] {
  names(part.head) + repeated(names(part.repeat), repeats) + names(part.tail)
}

proof fn row_names(layout: Layout, near: Int, far: Int) {
  claim names(model.stitches_in(layout, model.Repeats { near, far })) == match layout {
    :across(part) => side_names(part, near)
    :centered(first, motif, second) =>
      side_names(first, near) + names(motif) + side_names(second, far)
  }

  if layout is :across(part) { repeated_names(part.repeat, near) }
}
