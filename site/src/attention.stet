// Which of several controls the player is attending to. The pointer or the focus may be on one, and
// whichever came last counts.
pub type Attention<T: Copy + Equal> { pointed: T? = none, focused: T? = none }

pub fn Attention.new() -> Attention<T> { Attention {} }

pub fn Attention.target(self) -> T? { @pointed else @focused }

pub fn Attention.point_at(edit self, take target: T?) { @pointed = target }

pub fn Attention.focus(edit self, take target: T?) {
  if target is not none { @pointed = none }
  @focused = target
}
