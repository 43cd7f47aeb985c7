// What a player can count on in any tick. These follow from the rules on `Lesson.advance`, but are
// worded from the player's side, so that they can catch a slip in a rule.
part of lesson

import ./fair_play { one_tick_on }

pub proof fn stiffening_keeps_his_shape(before: Lesson, controls: Controls, after: Lesson) {
  require is_tick(before, controls, after)

  claim if not controls.is_softening and not is_reset(before) {
    identical(after.pupil.shape, before.pupil.shape)
  }
}

pub proof fn she_is_fair(before: Lesson, controls: Controls, after: Lesson) {
  require is_tick(before, controls, after)

  // She holds nothing against him unless a part of him that's in her view has really moved, so a
  // player who has let go is safe.
  claim if after.attention.notices > before.attention.notices
      or after.attention.suspicion > before.attention.suspicion {
    controls.is_softening
      and is_exposed(after.pupil, after.view())
      and may_be_seen_oozing(after)
      and after.pupil.has_flowed_from(before.pupil.drops())
  }
}

pub proof fn she_is_not_fooled(before: Lesson, controls: Controls, after: Lesson) {
  require is_tick(before, controls, after)

  // However the player times the key, oozing adds up for as long as she has him in sight.
  claim if is_played_with(before, controls)
      and is_plainly_in_view(after)
      and before.attention.telling_off_left == 0 {
    held_against(after.attention)
      >= held_against(before.attention) + (if is_plainly_oozing(after) { 1 } else { 0 })
  }

  // Only a reset takes back any time or any notice.
  claim is_reset(before)
    or (after.ticks >= before.ticks and after.attention.notices >= before.attention.notices)
}

pub proof fn the_chart_takes_a_wedge(before: Lesson, controls: Controls, after: Lesson) {
  require is_tick(before, controls, after) and is_played_with(before, controls)

  // Only a rigid wedge gets it off the floor, and that wedge is never missing from the gallery.
  claim if before.props.chart is some(lowered) and lowered.lift == 0.0 {
    after.props.chart is some(chart)
      and (chart.lift == 0.0
        or (after.pupil.state is :rigid(_, :wedge) and after.gallery.last()?.form == Form.wedge))
  }
}

pub proof fn the_shape_that_leaves_is_shown(before: Lesson, controls: Controls, after: Lesson) {
  require is_tick(before, controls, after) and is_played_with(before, controls)

  claim if after.phase == :escaped and not after.pupil.is_soft() {
    after.gallery.last()?.form == after.pupil.form()
  }
}

pub proof fn the_star_is_earned(before: Lesson, controls: Controls, after: Lesson) {
  require is_tick(before, controls, after)

  // He never gets a star while melting, or keeps one past a notice or a reset.
  claim if after.star is :worn(_) {
    after.attention.notices == before.attention.notices
      and (before.star is :worn(_) or not controls.is_softening)
  }

  // A player who has let go of the key can't lose it.
  claim if before.star is :worn(_) and not controls.is_softening and not is_reset(before) {
    identical(after.star, before.star)
  }
}

spec fn is_tick(before: Lesson, controls: Controls, after: Lesson) -> Bool {
  one_tick_on(before, controls) is some(next) and identical(next, after)
}

// Whether the coming tick sends him back to his desk.
spec fn is_reset(now: Lesson) -> Bool { now.phase == :caught(0) }

// In ticks of oozing.
spec fn held_against(watch: Attention) -> Int { 40 * watch.notices + watch.suspicion }
