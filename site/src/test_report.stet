// A safeguard's latest test.
import locale
import ../../src/register { ShownTest }
import ./who { Who }

pub view TestReport(report: ShownTest) {
  <div class="result outcome-{report.outcome.name}" class.outdated={report.is_outdated}>
    <p class="typed">{report.evidence}</p>
    <small class="muted">
      <Who person={report.verifier}/>
      " recorded that it {report.outcome.name} · {locale.date_time(report.at)}"
    </small>
    if report.is_outdated {
      <p><span class="badge warning">"Tested before the failure was reworded"</span></p>
    }
  </div>
}
