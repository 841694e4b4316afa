// A night's text, for the tests that run a whole night and read what it prints.
import ./night { Night, run }
import ./report { Report }
import ./scenario { Scenario }
import ./text { report_text }

pub fn text_of(report: Report, night: Night) -> Text { report_text(report, report.left_out(night)) }

pub fn printed(scenario: Scenario) -> Text {
  night = run(scenario)
  text_of(Report(night), night)
}
