// The words that lie over the picture.
import ./report { Report }

pub view Readings(report: Report) {
  <header class="readings">
    <h1>{report.standing}</h1>
    <p class="time">{report.time}</p>
  </header>
  <div class="notes">
    if report.aimed_at is some(words) { <p class="aimed-at">{words}</p> }
    <p class="advice">{report.advice}</p>
  </div>
}
