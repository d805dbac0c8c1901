import ./headcount_chart { HeadcountChart }
import ./voyage_strip { VoyageStrip }

pub view Timeline() {
  <section class="panel" id="timeline">
    <header>
      <h2>"When rest ran short"</h2>
      <p>"Someone is short whenever the 24 hours or 7 days just gone break a limit."</p>
    </header>
    <div class="chart">
      <VoyageStrip/>
      <HeadcountChart/>
    </div>
  </section>
}
