// What a caller and the server say to each other. wire.stet has the spelling.
import ./handles { Count }
import ./methods { Method }
import ./values { Answer, CallId, Failure, HandleId, Kind, Value }

// A caller can't make up an object. Apart from the root, it has only those that it was given.
pub type Literal = Value where it is not :object(_) | :list(_)

// A call's target, or one of its arguments. Only a target can be `each`.
pub type Operand = root | literal(Literal) | handle(HandleId) | result(CallId) | each(CallId)

// A call as the caller wrote it. `method` is none if no object has a method of that name.
pub data SentCall { id: CallId, target: Operand, method: Method?, args: List<Operand> }

pub type Request = call(SentCall) | release(HandleId, Count) | forget(List<CallId>)

// A request that can't be answered, and so ends its connection.
pub type Violation = id_not_increasing | too_many_results | out_of_memory

// One reference to an object.
pub data Issued { handle: HandleId, kind: Kind, name: Text }

pub type Reply =
  | answer(CallId, Answer<Issued>)
  | failure(CallId, Failure)
  | released(handle: HandleId, left: Int)
  | not_released(handle: HandleId, left: Int)
