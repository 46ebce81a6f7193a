import ./sensor_values { SensorValue }

type Number = Int where 1 <= it <= 8
type Step = file(session: Number, beat: Number, sensors: List<Number>) | trim

// The model trims every report against every newer one.
fn trim_model(reports: [Report]) -> List<Report> {
  var seen = Set<Text>()
  reports.filter_map(report => {
    left = report.values.list().filter(pair => not seen.has(pair.sensor))
    for pair in left { seen.add(pair.sensor) }
    if left.is_empty() { none } else { Report { ..report, values: SensorValues(left) } }
  })
}

test "an archive matches a plain list, however filing and trimming alternate" (steps: List<Step>) {
  var archive = Archive(), model = List<Report>()
  for at, step in steps {
    match step {
      :file(session, beat, sensors) => {
        values =
          SensorValues(sensors.map(sensor => SensorValue { sensor: "s{sensor}", value: "{at}" }))
        report = Report { session, beat, values }
        archive.file(report)
        model.push(report)
        model.sort_by(kept => (-kept.session, -kept.beat))
        model.dedup_by(kept => kept.session)
      }
      :trim => {
        archive = archive.trimmed()
        model = trim_model(model)
        expect archive.is_trimmed
      }
    }

    expect archive.reports() == model
  }
}

fn archive_of(sessions: [Number]) -> Archive {
  var archive = Archive()
  for session in sessions {
    archive.file(Report { session, beat: 1, values: SensorValues() })
  }

  archive
}

test "only the oldest reports are left out as repeats" {
  now = archive_of([1, 2, 4, 5])
  expect now.since(now).reports().is_empty()
  expect now.since(archive_of([1, 2])) == archive_of([4, 5])
  expect now.since(archive_of([1, 2, 3, 5])) == archive_of([4, 5])
  expect now.since(archive_of([2, 4, 5])) == now and now.since(Archive()) == now
}
