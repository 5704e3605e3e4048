// Works out from a row's numbers what knitting its written stitches does.
part of needle

spec fn loops(stretch: Stretch, repeats: Int) -> Int {
  stretch.fixed.loops + if stretch.repeat is some(once) { once.loops * repeats } else { 0 }
}

pub spec fn repeats_in(stretch: Stretch, half_stitches: Int) -> Int {
  claim result >= 0

  spare = half_stitches - 2 * stretch.fixed.uses
  if spare > 0 and stretch.repeat is some(once) { spare / (2 * once.uses) } else { 0 }
}

pub spec fn moved_by(shaping: Shaping, center: Int, repeat_uses: Int, repeats: Int) -> Int {
  gain_of(shaping.head, center)
    + gain_of_repeats(shaping.repeat, repeats, center)
    + gain_of(shaping.tail, center - 2 * repeat_uses * repeats)
}

// The head's shaping is all within the lead, and the tail's is all after it.
pub spec fn parts_at_lead(shaping: Shaping) -> Bool {
  lead = shaping.lead
  every center: Position {
    (center.at <= 2 * lead.uses or gain_of(shaping.head, center.at) == 2 * (lead.makes - lead.uses))
      and (center.at >= 2 * lead.uses or gain_of(shaping.tail, center.at) == 0)
  }
}

// This is `model.work`, by arithmetic.
pub spec fn in_numbers(shape: Shape, stitches: Int, center: Int) -> Made? {
  if stitches == 0 { return none }
  match shape {
    :across(stretch, shaping) => {
      repeats = repeats_in(stretch, 2 * stitches)
      if uses(stretch, repeats) != stitches { return none }
      moved = center + moved_by(shaping, center, stretch.repeat?.uses else 0, repeats)
      made = makes(stretch, repeats)
      Made { stitches: made, center: max(min(moved, 2 * made), 0), loops: loops(stretch, repeats) }
    }
    :centered(first, motif, second) => {
      near = repeats_in(first, center - motif.uses)
      far = repeats_in(second, 2 * stitches - center - motif.uses)
      if 2 * uses(first, near) + motif.uses != center { return none }
      if uses(first, near) + motif.uses + uses(second, far) != stitches { return none }
      Made {
        stitches: makes(first, near) + motif.makes + makes(second, far),
        center: 2 * makes(first, near) + motif.makes,
        loops: loops(first, near) + motif.loops + loops(second, far),
      }
    }
  }
}

proof fn fill_in_numbers(stretch: Stretch, part: model.Part, half_stitches: Int) {
  require plan.is_stretch(stretch, part)

  spec repeats = repeats_in(stretch, half_stitches)
  claim model.repeats_in(part, half_stitches) == repeats
  claim model.uses(model.fill(part, half_stitches)) == uses(stretch, repeats)
  claim model.makes(model.fill(part, half_stitches)) == makes(stretch, repeats)
  claim model.loops(model.fill(part, half_stitches)) == loops(stretch, repeats)

  model.repeated_totals(part.repeat, repeats)
}

proof fn move_in_numbers(shaping: Shaping, part: model.Part, repeats: Int, center: Int) {
  require plan.is_shaping(shaping, part), repeats >= 0
  claim model.gained_before(model.with_repeats(part, repeats), center)
    == moved_by(shaping, center, model.uses(part.repeat), repeats)

  spec start = 2 * shaping.lead.uses
  spec middle = model.repeated(part.repeat, repeats)
  model.repeated_totals(part.repeat, repeats)
  model.gains_join(part.head, middle, center)
  model.gains_join(part.head + middle, part.tail, center)
  runs_stretch(shaping.repeat, part.repeat, start, repeats, center)
  adds_at([], shaping.tail, part.tail, start, center - 2 * model.uses(part.repeat) * repeats)
}

pub proof fn work_in_numbers(shape: Shape, layout: model.Layout, stitches: Int, center: Int) {
  require plan.stands_for(shape, layout)
  claim model.work(layout, stitches, center) == in_numbers(shape, stitches, center)
  claim if shape is :across(_, shaping) { parts_at_lead(shaping) }
  claim model.repeats_for(layout, stitches, center) == match shape {
    :across(stretch, _) => model.Repeats { near: repeats_in(stretch, 2 * stitches), far: 0 }
    :centered(first, motif, second) => model.Repeats {
      near: repeats_in(first, center - motif.uses),
      far: repeats_in(second, 2 * stitches - center - motif.uses),
    }
  }

  if shape is :across(stretch, shaping) and layout is :across(part) {
    fill_in_numbers(stretch, part, 2 * stitches)
    move_in_numbers(shaping, part, repeats_in(stretch, 2 * stitches), center)
    prove parts_at_lead(shaping) by { shaping_parts(shaping, part) }
  }

  if shape is :centered(first, motif, second) and layout is :centered(before, _, after) {
    fill_in_numbers(first, before, center - motif.uses)
    fill_in_numbers(second, after, 2 * stitches - center - motif.uses)
  }
}

proof fn shaping_parts(shaping: Shaping, part: model.Part) {
  require plan.is_shaping(shaping, part)
  claim parts_at_lead(shaping)

  spec lead = shaping.lead
  prove every center: Position {
    (center.at <= 2 * lead.uses or gain_of(shaping.head, center.at) == 2 * (lead.makes - lead.uses))
      and (center.at >= 2 * lead.uses or gain_of(shaping.tail, center.at) == 0)
  } by {
    model.gain_limits(part.head, center.at)
    model.gain_limits(part.tail, center.at - 2 * lead.uses)
  }
}

proof fn halves_by_division(first: Int, spacing: Int, times: Int, center: Int) {
  require spacing > 0, times >= 0

  spec distance = center - first
  claim halves_passed(first, spacing, times, center)
    == if distance < 0 {
      0
    } else {
      min(distance / spacing + 1, times)
        + min(distance / spacing + Int(distance % spacing > 0), times)
    }

  if times > 0 { halves_by_division(first, spacing, times - 1, center) }
}
