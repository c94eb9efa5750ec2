// The search behind `plan` and "Steps away".
import ./board { Bundle }
import ./chains { Position, Sizes }
import ./game { YourView }

// A shortest chain from the present board to `size`, or none if the shop would close first.
pub fn way_to(view: YourView, size: Bundle) -> List<Bundle>? {
  Position.of(view.board.sizes).shortest_chain(size, Sizes.of(view.counter))
}
