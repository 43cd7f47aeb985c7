// One try at one classroom, from the pupil's desk to the door.
import ./attention { Attention, Glimpse, is_as_it_was, is_exposed, is_next, notice_limit }
import ./clock { ticks_a_second }
import ./evidence {
  is_plainly_in_view, is_plainly_oozing, may_be_in_view, may_be_seen_oozing, may_see, plainly_sees,
}
import ./form { Form }
import ./lean { Lean }
import ./plane { Bounds, Vector }
import ./props { Props }
import ./pupil { Pupil }
import ./room { Room, doorway, his_chair }
import ./sight { View }
import ./solid { Solid }
import ./star { is_taken_by }

part promises

// After the third notice, he's held in disgrace for this many ticks before the room is reset.
pub const disgrace = 240

pub data Controls { lean: Lean = :upright, is_softening: Bool = false }

// The lesson waits for the player's first move, and for the next one after the eraser is used.
pub type Phase = waiting | playing | caught(ticks_left: Size) | escaped

// A shape of his, as it was when he took it.
pub data Exhibit { drops: List<Vector>, form: Form, ticks: Size }

// Where the star is. A confiscated one is in its place too, and differs only in that the advice
// says she took it. That lasts until he takes it or is noticed again. The eraser puts back
// whichever case held at the time, except that a star he wore then is confiscated if he has been
// noticed since.
pub type Custody = in_place | worn(taker: Exhibit) | confiscated

pub type Lesson {
  pub readonly room: Room,
  pub readonly props: Props,
  pub readonly pupil: Pupil,
  // The shapes that he has used.
  pub readonly gallery: List<Exhibit>,
  // The shape that he took last, whether he has used it or not.
  pub readonly latest: Exhibit,
  pub readonly attention: Attention = Attention(),
  pub readonly star: Custody = :in_place,
  pub readonly phase: Phase = :waiting,
  pub readonly ticks: Size = 0,
}
  claim (@phase is :caught(_)) == (@attention.notices == 3)
  // The gallery starts with the seated shape, and has no freeze twice or out of order.
  claim @gallery.size >= 1 and @gallery[0].form == :boy and @gallery[0].ticks == 0
  claim every index in 1..@gallery.size { @gallery[index - 1].ticks < @gallery[index].ticks }
  // No two freezes share a tick, so a shape can be told by its time.
  claim every shown in @gallery { shown.ticks < @latest.ticks or identical(shown, @latest) }
  claim if @pupil.is_soft() {
    @latest.ticks < @ticks
  } else {
    @latest.ticks <= @ticks and @latest.form == @pupil.form()
  }
  // He only wears a star that was taken by the shape that it wants, which is in the gallery.
  claim if @star is :worn(taker) {
    taker.form == @room.star.wants and any shown in @gallery { identical(shown, taker) }
  }

pub fn Lesson.new(take room: Room) -> Lesson {
  claim result.attention.notices == 0 and result.ticks == 0 and result.phase == :waiting
  claim result.attention.suspicion == 0 and result.attention.telling_off_left == 0
  claim identical(result.room, room) and identical(result.props, room.props)
  claim identical(result.pupil, Pupil.seated(his_chair.seat_corner()))
  claim result.gallery.size == 1 and is_portrait(result.gallery[0], result.pupil, 0)
  claim identical(result.latest, result.gallery[0]) and result.star is :in_place

  seated = Pupil.seated(his_chair.seat_corner())
  latest = exhibit_of(seated, 0)
  Lesson { props: room.props, room, pupil: seated, gallery: [latest], latest }
}

pub fn Lesson.view(self) -> View? {
  claim every point: Vector {
    if result is some(gaze) and gaze.sees(point) {
      may_see(self, point)
    } else {
      not plainly_sees(self, point)
    }
  }

  @room.teacher.view(@ticks, @screens())
}

pub fn Lesson.coming_view(self) -> View? { @room.teacher.coming_view(@ticks, @screens()) }

pub fn Lesson.wears_star(self) -> Bool { @star is :worn(_) }

// The shape that took the star, once he has won it.
pub fn Lesson.winner(self) -> Exhibit? {
  claim (result is not none) == (@phase == :escaped and @star is :worn(_))
  claim if result is some(shape) { @star is :worn(taker) and identical(shape, taker) }

  if @phase == :escaped and @star is :worn(taker) { taker } else { none }
}

fn Lesson.screens(self) -> List<Bounds> {
  var all = @room.screens()
  if @props.chart is some(chart) { all.push(chart.bounds()) }
  all
}

// Moves the lesson on by one tick. The claims here are the rules, in the order that they apply.
// What follows from them is in promises.stet.
pub fn Lesson.advance(edit self, controls: Controls) {
  spec is_played = is_played_with(old self, controls)
  spec had_star = (old @star) is :worn(_)

  // Play leaves no mark on the room that he's sent back to.
  claim identical(@room, old @room)

  // While he's waiting, in disgrace or out of the door, nothing moves at all. Whatever the player
  // does, being caught counts down to a fresh room.
  claim if not is_played {
    match old @phase {
      :caught(0) => identical(self, Lesson(old @room))
      :caught(left) => @phase is :caught(now)
        and now == left - 1
        and identical(self, Lesson { ..old self, phase: @phase })
      else => identical(self, old self)
    }
  }

  // He's soft just while the key is down. He and the props move by the keys and the furniture, and
  // the star has no say in it.
  claim if is_played {
    @ticks == old @ticks + 1
      and @pupil.is_soft() == controls.is_softening
      and identical((@pupil, @props), moved(old @pupil, old @props, @room.solids(), controls))
  }

  // Letting go records the shape that he had, which is then the latest until he freezes again.
  claim if is_played {
    if old @pupil.is_soft() and not controls.is_softening {
      is_portrait(@latest, old @pupil, old @ticks) and @pupil.form() == old @pupil.form()
    } else {
      identical(@latest, old @latest)
    }
  }

  // She takes in every tick that's played, and goes by nothing but how things stand at its end.
  claim if is_played {
    is_next(old @attention, Glimpse.of_pupil(@pupil, @view()), @attention)
  }

  // That glimpse is true to the room itself. The speeds that she goes by are real, she sees nothing
  // that's hidden, and she doesn't miss what's in plain sight.
  claim if is_played {
    @pupil.has_flowed_from(old @pupil.drops())
      and ((may_be_seen_oozing(self) and is_next(old @attention, :oozing, @attention))
        or (may_be_in_view(self)
          and not is_plainly_oozing(self)
          and is_next(old @attention, :innocent, @attention))
        or (not is_plainly_in_view(self) and is_next(old @attention, :unseen, @attention)))
  }

  // The door is the only way out, and it doesn't save him from a third notice.
  claim if is_played {
    if @attention.notices == 3 {
      @phase == :caught(240)
    } else {
      @phase == if is_in_doorway(@pupil.center()) { :escaped } else { :playing }
    }
  }

  // A notice puts the star back, even at the door. Otherwise he keeps it if he has it, and takes it
  // just when the tick ends with him rigid in its shape and in reach of it.
  claim if is_played {
    if @attention.notices > old @attention.notices {
      if had_star { @star is :confiscated } else { @star is :in_place }
    } else if not had_star and is_taken_by(@room.star, @pupil) {
      @star is :worn(taker) and identical(taker, @latest)
    } else {
      identical(@star, old @star)
    }
  }

  // His latest shape goes on the end of the gallery when he first uses it.
  claim if is_played {
    if not controls.is_softening
        and (@ticks - @latest.ticks >= 120
          or was_prised(old @props, @props)
          or @phase == :escaped
          or (not had_star and @star is :worn(_)))
        and (every shown in old @gallery { shown.ticks != @latest.ticks }) {
      @gallery.size == old @gallery.size + 1
        and identical(@gallery[..old @gallery.size], old @gallery[..])
        and identical(@gallery[old @gallery.size], @latest)
    } else {
      identical(@gallery, old @gallery)
    }
  }

  match @phase {
    :waiting => if controls != Controls {} { @play(controls) }
    :playing => @play(controls)
    :caught(0) => self = Lesson(@room)
    :caught(left) => @phase = :caught(left - 1)
    :escaped => {}
  }
}

// Goes back to an earlier tick of this lesson. The notices that she has given since then stand.
pub fn Lesson.go_back_to(edit self, take earlier: Lesson) {
  require @phase is :waiting | :playing

  claim identical(self, Lesson { ..earlier, attention: @attention, star: @star, phase: :waiting })
  claim is_as_it_was(@attention, earlier.attention) and @attention.notices == old @attention.notices
  claim @wears_star()
    == (old @wears_star()
      and earlier.wears_star()
      and earlier.attention.notices == old @attention.notices)
  claim if @wears_star() { identical(@star, earlier.star) }

  // If she has noticed him since, any star that he wore then was confiscated.
  is_kept = @wears_star() and @attention.notices == earlier.attention.notices
  star: Custody = if earlier.wears_star() and not is_kept { :confiscated } else { earlier.star }
  var watch = @attention
  watch.go_back_to(earlier.attention)
  self = Lesson { ..earlier, attention: watch, star, phase: :waiting }
}

fn Lesson.play(edit self, controls: Controls) {
  require @phase is not :caught(_)

  has_prised = @move(controls)
  is_noticed = @face_teacher()
  @settle_star(is_noticed)
  if @uses_latest(has_prised) { @show_latest() }
}

// Moves him, the props and the clock. Returns whether he prised the chart.
fn Lesson.move(edit self, controls: Controls) -> Bool {
  if controls.is_softening { @pupil.soften() } else { @stiffen() }
  is_prising = @props.chart is some(chart) and chart.is_prised_by(@pupil)
  @props.advance(@pupil, controls.lean)
  (solids, bowl) = (@room.solids() + @props.solids(@pupil), @props.bowl(@pupil))
  @pupil.advance(controls.lean, solids, bowl: bowl)
  @ticks += 1
  is_prising
}

fn Lesson.stiffen(edit self) {
  if not @pupil.is_soft() { return }
  @pupil.stiffen()
  @latest = exhibit_of(@pupil, @ticks)
}

// She takes in what she sees, and the lesson goes on or ends. Returns whether she gave a notice.
fn Lesson.face_teacher(edit self) -> Bool {
  require @phase is not :caught(_)

  notices = @attention.notices
  @attention.observe(Glimpse.of_pupil(@pupil, @view()))
  @phase = phase_after(@attention.notices, @pupil)
  @attention.notices > notices
}

fn phase_after(notices: Int, boy: Pupil) -> Phase {
  if notices == notice_limit { return :caught(disgrace) }
  if doorway.has(boy.center()) { :escaped } else { :playing }
}

fn Lesson.settle_star(edit self, is_noticed: Bool) {
  if is_noticed {
    @star = if @wears_star() { :confiscated } else { :in_place }
  } else if not @wears_star() and @room.star.yields_to(@pupil) {
    @show_latest()
    @star = :worn(@latest)
  }
}

// Whether this tick earns his latest shape a place in the gallery, other than by taking the star.
fn Lesson.uses_latest(self, has_prised: Bool) -> Bool {
  is_held = @ticks - @latest.ticks >= ticks_a_second
  not @pupil.is_soft() and (is_held or has_prised or @phase == :escaped)
}

fn Lesson.show_latest(edit self) {
  if @gallery.last()?.ticks != @latest.ticks { @gallery.push(@latest) }
  prove identical(@gallery[@gallery.size - 1], @latest)
}

fn exhibit_of(boy: Pupil, ticks: Size) -> Exhibit {
  Exhibit { drops: boy.drops(), form: boy.form(), ticks }
}

spec fn is_played_with(now: Lesson, controls: Controls) -> Bool {
  now.phase == :playing or (now.phase == :waiting and controls != Controls {})
}

spec fn is_portrait(exhibit: Exhibit, boy: Pupil, ticks: Size) -> Bool {
  identical(exhibit.drops, boy.drops()) and exhibit.form == boy.form() and exhibit.ticks == ticks
}

// A tick's movement, worked out from nothing but these.
spec fn moved(
  before: Pupil,
  around: Props,
  furniture: List<Solid>,
  controls: Controls,
) -> (Pupil, Props) {
  var boy = before, all = around
  if controls.is_softening { boy.soften() } else { boy.stiffen() }
  all.advance(boy, controls.lean)
  boy.advance(controls.lean, furniture + all.solids(boy), bowl: all.bowl(boy))
  (boy, all)
}

// Whether the chart rose, from no higher than the 40 at which its spring takes over.
spec fn was_prised(before: Props, after: Props) -> Bool {
  before.chart is some(low)
    and after.chart is some(high)
    and low.lift <= 40.0
    and high.lift > low.lift
}

spec fn is_in_doorway(point: Vector) -> Bool {
  1470.0 <= point.x <= 1600.0 and -200.0 <= point.y <= 0.0
}
