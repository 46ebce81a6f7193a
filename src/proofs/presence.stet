// Shows that real news always meets the condition under which `merge` keeps each sensor's last
// value.
// Nothing calls this code: it's here to be proved.
part of presence

// Whether these could be one gateway's heartbeats. Within a session, it never drops a sensor, and
// each heartbeat has its own number.
spec fn are_heartbeats(sent: [Report]) -> Bool {
  every a in sent {
    every b in sent {
      if a.session == b.session and a.beat <= b.beat {
        (a.beat < b.beat or a == b) and every sensor: Text {
          if a.values.has(sensor) { b.values.has(sensor) }
        }
      }
    }
  }
}

// Whether each of its reports is one of those heartbeats, less only what a newer report has.
spec fn Presence.comes_from(self, sent: [Report]) -> Bool {
  every session: Int {
    if @report_from(session) is some(report) {
      any whole in sent { @is_left_of(report, whole) }
    }
  }
}

spec fn Presence.is_left_of(self, report: Report, whole: Report) -> Bool {
  report.session == whole.session and report.beat == whole.beat and every sensor: Text {
    if report.values.has(sensor) {
      report.values.get(sensor) == whole.values.get(sensor)
    } else {
      not whole.values.has(sensor) or @last(sensor) is some(value) and value.session > whole.session
    }
  }
}

// A gateway's own message has one of its heartbeats, or none.
pub proof fn a_message_is_real_news(news: Presence, sent: [Report]) {
  require news.earlier == Archive()
  require if news.report is some(report) { sent.has(report) }
  claim news.comes_from(sent)
}

pub proof fn real_news_is_compatible(a: Presence, b: Presence, sent: [Report]) {
  require are_heartbeats(sent) and a.comes_from(sent) and b.comes_from(sent)
  claim are_compatible(a, b)
}

// Merging and trimming are all that brokers do to it.
pub proof fn merged_news_is_real(a: Presence, b: Presence, sent: [Report]) {
  require are_heartbeats(sent) and a.comes_from(sent) and b.comes_from(sent)
  claim merge(a, b).comes_from(sent)

  real_news_is_compatible(a, b, sent)
}

pub proof fn trimmed_news_is_real(a: Presence, sent: [Report]) {
  require a.comes_from(sent)
  claim a.trimmed().comes_from(sent)
}

// So brokers that have heard the same news have the same value for each sensor.
pub proof fn values_dont_depend_on_order(a: Presence, b: Presence, sent: [Report], sensor: Text) {
  require are_heartbeats(sent) and a.comes_from(sent) and b.comes_from(sent)
  claim merge(a, b).last(sensor) == merge(b, a).last(sensor)

  real_news_is_compatible(a, b, sent)
}

// A broker that has the values of `told` misses none by leaving out what `news` repeats of it.
pub proof fn skipping_misses_no_value(known: Presence, news: Presence, told: Presence) {
  claim if are_compatible(known, news) { are_compatible(known, news.since(told)) }
  claim if brings_nothing_later(told, known) {
    every sensor: Text {
      later_value(known.last(sensor), news.since(told).last(sensor))
        == later_value(known.last(sensor), news.last(sensor))
    }
  }
}
