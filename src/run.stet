// What could be seen of one run of a handler from outside. Times count from its start.
import ./syntax { Site }
import ./value { Value }
import ./world { Request }

// One call of a service. One that fails has no reply. If the handler ends first, the call is
// abandoned, and this says how it would have ended.
pub data Exchange { site: Site, request: Request, reply: Value?, start_ms: Int, end_ms: Int }

// `service` is a position in the program's services.
pub data Failure { service: Size, site: Site }

pub type Outcome = page(Value) | failure(Failure)

// The exchanges are in the order that they started.
pub data Run { exchanges: List<Exchange>, outcome: Outcome, elapsed_ms: Int }
