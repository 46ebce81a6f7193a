// Claims about a whole run of a broker's steps. Nothing calls this code: it's here to be proved.
part of broker

pub type Input = tick | message(ToBroker)

// A dead gateway sends nothing new, so all that can arrive about it is repeats and older sessions'
// messages. However many of those there are, it's shown as offline within 11 ticks.
pub fn answer_about_dead_gateway(
  take broker: Broker,
  gateway: GatewayId,
  inputs: [Input],
) -> Answer? {
  proved require broker.registry.has(gateway)
  proved require every input in inputs {
    if input is :message(message) { not message.moves_forward(gateway, broker.registry) }
  }

  claim if inputs.count(input => input is :tick) >= 11 { result?.status == :offline }

  for at, input in inputs {
    invariant broker.registry.get(gateway) is some(now)
      and now.session.number == (old broker).registry[gateway].session.number
      and (now.session.has_ended
        or (now.session == (old broker).registry[gateway].session
          and inputs[..at].count(done => done is :tick) <= min(broker.silence(gateway), 10)))

    _ = match input {
      :tick => broker.tick()
      :message(message) => broker.receive(message)
    }
  }

  broker.ask(gateway)
}
