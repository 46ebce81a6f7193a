// A claim about a whole run of a broker, from its start. Nothing calls this code: it's here to be
// proved.
part of broker_machine

import ../broker { Input }
import ../presence { Presence }

// Starts a broker, whatever is on its disk, and returns what it has saved of a gateway before each
// input and after the last.
pub fn saved_since_start(
  take machine: BrokerMachine,
  gateway: GatewayId,
  inputs: [Input],
) -> List<Presence?> {
  claim result.size == inputs.size + 1

  // If a broker has heard only compatible news since it started, then every message, gossip
  // included, has left each sensor with its later value. All real news is compatible.
  claim if every at, input in inputs { are_compatible(result[at], news_in(input, gateway)) } {
    every at, input in inputs {
      takes_later_values(result[at], news_in(input, gateway), result[at + 1])
    }
  }

  _ = machine.restart()
  var saved: List<Presence?> = [machine.disk.get(gateway)]
  for done, input in inputs {
    invariant saved.size == done + 1 and saved[done] == machine.disk.get(gateway)
    invariant machine.process is not none
    invariant if every at in 0..done { are_compatible(saved[at], news_in(inputs[at], gateway)) } {
      machine.process is some(running)
        and running.can_skip_repeats(gateway)
        and every at in 0..done {
          takes_later_values(saved[at], news_in(inputs[at], gateway), saved[at + 1])
        }
    }

    _ = match input {
      :tick => machine.tick()
      :message(message) => machine.receive(message)
    }

    saved.push(machine.disk.get(gateway))
  }

  saved
}

spec fn news_in(input: Input, gateway: GatewayId) -> Presence? {
  if input is :message(message) { message.news_of(gateway) } else { none }
}
