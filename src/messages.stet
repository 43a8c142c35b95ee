// What a caller and the server say to each other. wire.stet has the spelling.
import ./handles { Count }
import ./values { CallId, Failure, HandleId, Kind, Value }

// A call's target, or one of its arguments.
pub type Operand = literal(Value) | handle(HandleId)

pub data Call { id: CallId, target: Operand, method: Text, args: List<Operand> }

pub type Request = call(Call) | release(HandleId, Count)

// One reference to an object.
pub data Issued { handle: HandleId, kind: Kind, name: Text }

pub type Reply =
  | answer(CallId, Issued)
  | failure(CallId, Failure)
  | released(handle: HandleId, left: Int)
  | not_released(handle: HandleId, left: Int)
