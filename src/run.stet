// What could be seen of one run of a handler from outside. Times count from its start.
import ./syntax { Site }
import ./value { Value }
import ./world { Request }

pub type Ending = replied(Value) | failed | canceled

// A call that fails has no reply.
pub fn Ending.of(take reply: Value?) -> Ending { :replied(reply else return :failed) }

// One call of a service. One that's canceled ends at that moment, though it may be slow to stop.
pub data Exchange { site: Site, request: Request, ending: Ending, start_ms: Int, end_ms: Int }

pub fn Exchange.reply(self) -> Value? {
  if @ending is :replied(reply) { reply } else { none }
}

// `service` is a position in the program's services.
pub data Failure { service: Size, site: Site }

pub type Outcome = page(Value) | failure(Failure)

// The exchanges are in the order that they started.
pub data Run { exchanges: List<Exchange>, outcome: Outcome, elapsed_ms: Int }
