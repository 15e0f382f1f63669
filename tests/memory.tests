// Running out of memory at the end would lose the summary of the whole run.
import tasks
import testreport { Report }

test "deep suites with long names are summed up in little memory" {
  // The names come to 1 MB, and the reports to under 4 MB.
  xml = tasks.isolated(limits: tasks.Limits { memory: 32 << 20 }, () => {
    var report = Report()
    report.start_suite("0")
    for level in 1..250 {
      report.start_suite("{level}", "{level - 1}", "x".repeat(4_000))
    }

    report.cut_short("killed").xml
  })

  expect xml.count("</testsuite>") == 251
}
