// What a broker knows about each gateway, and the terms that claims use for it.
import ./nodes { GatewayId }
import ./presence { Presence, Report, Value }
import ./reading_log { Reading, ReadingLog }
import ./recovered { follows }

pub type Registry = Map<GatewayId, Presence>

// What one registry holds.

// Whether the registry shows that this session has ended or been replaced.
pub spec fn shows_over(registry: Registry, gateway: GatewayId, number: Int) -> Bool {
  registry.get(gateway) is some(presence) and presence.is_over(number)
}

pub spec fn report_in(registry: Registry, gateway: GatewayId) -> Report? {
  registry.get(gateway)?.report
}

pub spec fn value_in(registry: Registry, gateway: GatewayId, sensor: Text) -> Value? {
  registry.get(gateway)?.last(sensor)
}

pub spec fn recovered_in(registry: Registry, gateway: GatewayId, sensor: Text) -> Reading? {
  registry.get(gateway)?.recovered.last(sensor)
}

pub spec fn history_in(registry: Registry, gateway: GatewayId) -> ReadingLog {
  registry.get(gateway)?.history else ReadingLog()
}

// How two registries compare.

pub spec fn is_same(a: Registry, b: Registry) -> Bool {
  every gateway: GatewayId { a.get(gateway) == b.get(gateway) }
}

// Whether saving `writes` over `before` gives `after`.
pub spec fn is_saved(before: Registry, writes: Registry, after: Registry) -> Bool {
  every gateway: GatewayId {
    after.get(gateway) == (writes.get(gateway) else before.get(gateway))
  }
}

// Whether every session that's over in `before` is still over in `after`.
pub spec fn remembers(before: Registry, after: Registry) -> Bool {
  every gateway: GatewayId {
    every number: Int {
      if shows_over(before, gateway, number) { shows_over(after, gateway, number) }
    }
  }
}

pub spec fn keeps_reports(before: Registry, after: Registry) -> Bool {
  every gateway: GatewayId { report_in(after, gateway) == report_in(before, gateway) }
}

pub spec fn keeps_values(before: Registry, after: Registry) -> Bool {
  every gateway: GatewayId {
    every sensor: Text {
      value_in(after, gateway, sensor) == value_in(before, gateway, sensor)
        and recovered_in(after, gateway, sensor) == recovered_in(before, gateway, sensor)
    }
  }
}

pub spec fn keeps_histories(before: Registry, after: Registry) -> Bool {
  every gateway: GatewayId { history_in(after, gateway) == history_in(before, gateway) }
}

pub spec fn loses_no_recovered(before: Registry, after: Registry) -> Bool {
  every gateway: GatewayId {
    every sensor: Text {
      follows(recovered_in(after, gateway, sensor), recovered_in(before, gateway, sensor))
    }
  }
}
