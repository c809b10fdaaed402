// The running list of what has happened, under the player's options.
import ./clock { time_text }
import ./news { Report }

pub view Notebook(reports: List<Report>) {
  if not reports.is_empty() {
    <section class="notebook">
      <h3 class="eyebrow">"The day so far"</h3>
      <ol>
        for report in reports {
          <li style.--porter={report.porter.color}>
            <time>{time_text(report.time)}</time>
            <p>
              <span class="report">{report.text}</span>
              if report.excuse is some(excuse) { <small class="excuse">{excuse}</small> }
            </p>
          </li>
        }
      </ol>
    </section>
  }
}
