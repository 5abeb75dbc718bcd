// The bar along the top, which keeps count of the socks.
import ../pace { early_seconds }
import ../report { Report }

pub view Tally(report: Report) {
  <header class="bar">
    <h1>"The Sock Exchange"</h1>
    <p class="equation">
      "2 × " <Figure count={report.pairs} noun="pairs"/>
      " + " <Figure count={report.singles} noun="singles"/>
      " = " <Figure count={report.poured} noun="poured in"/>
    </p>
    <p class="pace">
      <Trend percents={report.trend}/>
      <strong>
        if report.early_percent is some(percent) { "{percent}%" } else { "–" }
      </strong>
      <span>" find a twin within {early_seconds} seconds"</span>
    </p>
  </header>
}

view Figure(count: Int, noun: Str) {
  <span class="figure"><strong>{count.with_commas()}</strong>" {noun}"</span>
}

view Trend(percents: [Int]) {
  points = List.filled_by(percents.size, k => "{k + 60 - percents.size},{25 - percents[k] / 4}")

  <svg class="trend" viewBox="-1 -1 61 27" aria-hidden="true">
    <polyline points={points.join(" ")}/>
  </svg>
}
