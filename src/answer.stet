// What a broker tells an operator about a gateway, and how its sensors' values are grouped.
import ./archive { Archive }
import ./nodes { BrokerId }
import ./presence { SessionNumber }
import ./reading_log { Reading }
import ./recovered { Recovered }
import ./sensor_values { SensorValue, SensorValues }

pub type Status =
  | online
  | unconfirmed  // Not known to be over, but there's no heartbeat to show that it's alive.
  | offline

// Values that are shown together, because they came from one session.
pub type Group =
  | no_values
  | current(SensorValues)
  | stale(SessionNumber, SensorValues)  // For the record only.

fn Group.source(self, newest: SessionNumber) -> SessionNumber {
  if self is :stale(earlier, _) { earlier } else { newest }
}

pub spec fn Group.get(self, sensor: Text) -> Text? {
  :current(values) | :stale(_, values) = self else return none
  values.get(sensor)
}

// What a broker tells an operator about a gateway's newest session. The auditor asks after every
// message, so the work of picking each sensor's last value is left to `groups`.
pub data Answer {
  status: Status,
  session: SessionNumber,
  host: BrokerId,
  last_report: Group,
  earlier: Archive = Archive(),
  recovered: Recovered = Recovered(),
}

// The sensor's value in the newest report that has one, and that report's session.
spec fn Answer.reported(self, sensor: Text) -> (SessionNumber, Text)? {
  if @last_report is :no_values { return none }
  if @last_report.get(sensor) is some(text) { return (@last_report.source(@session), text) }
  last = try @earlier.last(sensor)
  (last.session, last.text)
}

// The sensor's last value. A recovered reading counts unless a higher session has reported it.
spec fn Answer.value(self, sensor: Text) -> (SessionNumber, Text)? {
  late = @recovered.last(sensor) else return @reported(sensor)
  if @reported(sensor) is some((source, _)) and source > late.session { return @reported(sensor) }
  (late.session, late.measured.value)
}

// Returns each sensor's last value, grouped by the session that it came from, newest first.
pub fn Answer.groups(self) -> List<Group> {
  claim every sensor: Text {
    if @value(sensor) is not none {
      any group in result { group.get(sensor) is not none }
    }
  }

  claim every group in result {
    every sensor: Text {
      if group.get(sensor) is some(text) { @value(sensor) == (group.source(@session), text) }
    }
  }

  // A group is current only if the session is online. If its report is current, so are its values.
  claim every group in result {
    if group is :current(_) { @status is :online or group == @last_report }
  }

  claim if @status is :online and @last_report is :current(values) {
    every sensor: Text {
      if values.has(sensor) and @value(sensor)?.0 == @session {
        any group in result { group is :current(_) and group.get(sensor) is not none }
      }
    }
  }

  // Each report is one session's values already, so these groups can share the broker's trees.
  // Unless a reading was recovered they're the answer, and building new trees would only be slow.
  reported = @reported_groups()
  if @recovered.is_empty() { return reported }

  // A recovered reading can move its sensor from one group to another. There may be thousands of
  // groups, so looking each sensor up in one map and regrouping is quicker than searching them.
  last = @with_recovered(by_sensor(reported, @session))
  grouped = by_session(last)
  groups = @labeled(grouped)
  prove every sensor: Text {
    if last.get(sensor) is some((source, text)) {
      grouped.get(source) is some(values)
        and groups.has(@label(source, values))
        and @label(source, values).get(sensor) == text
    }
  }

  groups
}

// Returns the last report, and then what each earlier one has that no newer one does.
fn Answer.reported_groups(self) -> List<Group> {
  claim result.first() == @last_report
  claim every sensor: Text {
    if @reported(sensor) is not none {
      any group in result { group.get(sensor) is not none }
    }
  }

  claim every group in result {
    every sensor: Text {
      if group.get(sensor) is some(text) { @reported(sensor) == (group.source(@session), text) }
    }
  }

  // The other groups have just the archive's last values of the sensors that the first lacks.
  claim every at in 1..result.size { @is_left_over(result[at]) }
  claim every sensor: Text {
    if @last_report is not :no_values and @earlier.last(sensor) is not none {
      any group in result { group.get(sensor) is not none }
    }
  }

  var groups: List<Group> = [@last_report]
  :current(newest) | :stale(_, newest) = @last_report else return groups
  reports = @earlier.trimmed().reports()
  for at, report in reports {
    invariant every done in reports[..at] {
      every sensor: Text {
        if done.values.has(sensor) {
          any group in groups { group.get(sensor) is not none }
        }
      }
    }

    left = report.values.without(newest)
    if not left.is_empty() { groups.push(:stale(report.session, left)) }
  }

  groups
}

spec fn Answer.is_left_over(self, group: Group) -> Bool {
  group is :stale(source, values) and every sensor: Text {
    if values.get(sensor) is some(text) {
      @last_report.get(sensor) is none
        and @earlier.last(sensor) is some(last)
        and (last.session, last.text) == (source, text)
    }
  }
}

// Each sensor's value, and the session that it came from.
type BySensor = Map<Text, (SessionNumber, Text)>

fn by_sensor(groups: [Group], newest: SessionNumber) -> BySensor {
  claim every group in groups {
    every sensor: Text {
      if group.get(sensor) is not none { result.has(sensor) }
    }
  }

  claim every sensor, (source, text) in result {
    any group in groups { group.source(newest) == source and group.get(sensor) == text }
  }

  var found: BySensor = Map()
  for group in groups {
    :current(values) | :stale(_, values) = group else continue
    source = group.source(newest)
    for SensorValue { sensor, value } in values.list() { found[sensor] = (source, value) }
  }

  found
}

// Adds the recovered readings to the reported values, which gives each sensor its last value.
fn Answer.with_recovered(self, take reported: BySensor) -> BySensor {
  proved require every sensor: Text { reported.get(sensor) == @reported(sensor) }
  claim every sensor: Text { result.get(sensor) == @value(sensor) }

  var last = reported
  readings = @recovered.list()
  for at, Reading { session, measured, .. } in readings {
    invariant every sensor: Text {
      last.get(sensor) == @reported(sensor) or last.get(sensor) == @value(sensor)
    }

    invariant every done in readings[..at] {
      last.get(done.measured.sensor) == @value(done.measured.sensor)
    }

    if last.get(measured.sensor) is some((source, _)) and source > session { continue }
    last[measured.sensor] = (session, measured.value)
  }

  last
}

fn by_session(last: BySensor) -> Map<SessionNumber, SensorValues> {
  claim every sensor, (source, text) in last { result.get(source)?.get(sensor) == text }
  claim every source, values in result {
    every sensor: Text {
      if values.get(sensor) is some(text) { last.get(sensor) == (source, text) }
    }
  }

  var grouped = Map<SessionNumber, SensorValues>()
  for sensor, (source, value) in last {
    grouped.get_or_insert(source, SensorValues()).put(SensorValue { sensor, value })
  }

  grouped
}

fn Answer.labeled(self, grouped: Map<SessionNumber, SensorValues>) -> List<Group> {
  claim every source, values in grouped { result.has(@label(source, values)) }
  claim every group in result {
    any source, values in grouped { group == @label(source, values) }
  }

  grouped.keys().sorted().reversed().map(source => @label(source, grouped[source]))
}

fn Answer.label(self, source: SessionNumber, values: SensorValues) -> Group {
  if @status is :online and source == @session { :current(values) } else { :stale(source, values) }
}
