// Puts a plan's steps into the order in which to observe them.
import ./sky { Exposure }

// The indexes of the planned exposures, in the order that always goes on to the nearest one.
fn nearest_first(taken: [Exposure], planned: [Exposure]) -> List<Size> {
  var here = taken.last() else planned.first() else return []
  var order = List<Size>(), left = List.filled_by(planned.size, index => Size(index))
  while left.min_by(index => here.distance_to(planned[index])) is some(nearest) {
    // Nothing is nearer than the other steps at this shift, so they all come next. That makes one
    // search for each shift, where a long plan has far more steps than shifts.
    here = planned[nearest]
    order.extend(left.filter(index => here.distance_to(planned[index]) == 0))
    left.retain(index => here.distance_to(planned[index]) > 0)
  }

  order
}
