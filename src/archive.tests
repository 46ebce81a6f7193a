import ./sensor_values { Reading }

type Number = Int where 1 <= it <= 8
type Step = file(session: Number, beat: Number, sensors: List<Number>) | trim

// The model trims every report against every newer one.
fn trim_model(reports: [Report]) -> List<Report> {
  var seen = Set<Text>()
  reports.filter_map(report => {
    left = report.readings.list().filter(reading => not seen.has(reading.sensor))
    for reading in left { seen.add(reading.sensor) }
    if left.is_empty() { none } else { Report { ..report, readings: SensorValues(left) } }
  })
}

test "an archive matches a plain list, however filing and trimming alternate" (steps: List<Step>) {
  var archive = Archive(), model = List<Report>()
  for at, step in steps {
    match step {
      :file(session, beat, sensors) => {
        readings =
          SensorValues(sensors.map(sensor => Reading { sensor: "s{sensor}", value: "{at}" }))
        report = Report { session, beat, readings }
        archive.file(report)
        model.push(report)
        model.sort_by(kept => (-kept.session, -kept.beat))
        model.dedup_by(kept => kept.session)
      }
      :trim => {
        archive = archive.trimmed()
        model = trim_model(model)
        expect archive.is_trimmed
      }
    }

    expect archive.reports() == model
  }
}
