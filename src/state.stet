// The state that all connections share. A change runs on a draft, so if it fails or panics, the
// state stays as it was and the other connections carry on.
import shared_state { SharedState, Visitor }
import ./boards { Boards, Name }
import ./values { Cause, Named, root }

pub shared port Shared = SharedState<State>

pub type State { boards: Boards = Boards.new() }

fn State.visit_tables(edit self, edit visitor: Visitor) { @boards.visit_tables(edit visitor) }

pub fn new() -> SharedState<State> { shared_state.new(State {}, State.visit_tables) }

pub fn State.create_board(edit self, name: Name) -> Named fails Cause {
  @boards.named(@boards.add(root.id, :board, name))
}
