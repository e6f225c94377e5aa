// The unit that someone is pointing at on the map.
import ../deal { Deal }
import ../desk
import ../refit { Job }

// A job means something only in its own refit, so it's kept with the deal that it came from.
var pointed: (Deal, Job)? = none

pub live job: Job? = if @pointed is some((deal, found)) and deal == desk.deal {
  found
} else {
  none
}

pub fn start(target: Job) { @pointed = (desk.deal, target) }

pub fn stop() { @pointed = none }
