// The floor in hand, and the one that it replaced.
import ./plan { Plan }
import ./samples

pub data Desk { current: Plan, previous: Plan? }

// Something is painted, and it isn't just a sample with other limits and areas.
pub fn is_own_work(source: Plan) -> Bool {
  source.floor.tiles.any(tile => tile != :outside)
    and source != samples.community_hall().with_limits_and_areas_of(source)
    and source != samples.cellar_club().with_limits_and_areas_of(source)
}

pub fn Desk.switch_to(edit self, next: Plan) {
  claim @current == next
  claim @previous == if is_own_work(old @current) { some(old @current) } else { old @previous }

  if is_own_work(@current) { @previous = @current }
  @current = next
}

pub fn Desk.bring_back_previous(edit self) {
  claim if old @previous is some(kept) { @current == kept }

  // Neither floor is lost, if it was worked on.
  claim if is_own_work(old @current) { @current == old @current or @previous == old @current }

  kept = @previous.take() else return
  @switch_to(kept)
}
