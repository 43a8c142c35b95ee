// The state that all connections share. A change runs on a draft, so if it fails or panics, the
// state stays as it was and the other connections carry on.
import shared_state { SharedState, Visitor }
import ./boards { Boards }
import ./methods { Command }
import ./values { Answer, Cause, Named }

pub shared port Shared = SharedState<State>

pub type State { boards: Boards = Boards.new() }

fn State.visit_tables(edit self, edit visitor: Visitor) { @boards.visit_tables(edit visitor) }

pub fn new() -> SharedState<State> { shared_state.new(State {}, State.visit_tables) }

// A method that changes its target returns it, so that a chain can go on from there.
pub fn State.perform(edit self, command: Command) -> Answer<Named> fails Cause {
  id = match command {
    :list(parent) => return :list(@boards.children(parent).map(child => @boards.named(child)))
    :read_name(id) => return :text(@boards.named(id).name)
    :read_done(id) => return :flag(@boards.is_done(id))
    :add(parent, kind, name) => @boards.add(parent, kind, name)
    :find(parent, kind, name) => @boards.find(parent, name) else fail :not_found(kind)
    :rename(id, name) => {
      @boards.rename(id, name)
      id
    }
    :move(card, column) => {
      @boards.move(card, column)
      card
    }
    :set_done(id, is_done) => {
      @boards.set_done(id, is_done)
      id
    }
  }

  :object(@boards.named(id))
}
