// Draws each guarantee as a bar, with a line through the day on which they're judged.
import locale
import time { Date }
import ../rules/guarantees { Cost }
import ../rules/timelines { Bar, Lane, Timeline }
import ./phrases

pub view Chart(timeline: Timeline, day_label: Str) {
  <div class="chart">
    <div class="axis">
      <small>
        if timeline.day.plus_days(-timeline.days_back) is some(first) { {locale.date(first)} }
      </small>
      <span class="flag">"{day_label} {locale.date(timeline.day, :month_and_day)}"</span>
    </div>
    for at, lane in timeline.lanes key at { <PartLane timeline={timeline} lane={lane}/> }
  </div>
}

view PartLane(timeline: Timeline, lane: Lane) {
  <div class="lane" class.billed={lane.is_billed}>
    <h3>
      {lane.part else "Parts never replaced"}
      if lane.is_billed { <small>" on this bill"</small> }
    </h3>
    for at, row in lane.rows key at {
      <p class="work">
        <b>{row.work.kind.label}</b>
        " {locale.date(row.work.finished)} by {row.work.contractor}{phrases.visit_note(row.work.visit)}"
      </p>
      for (cost, bar) in row.bars key cost {
        <Track timeline={timeline} first={row.work.finished} cost={cost} bar={bar}/>
      }
    }
  </div>
}

view Track(timeline: Timeline, first: Date, cost: Cost, bar: Bar?) {
  <div class="track {cost.name}" class.in-force={bar?.standing is some(:in_force)}>
    <span>{cost.label}</span>
    <span class="rail">
      // Work can be finished after its machine was taken out, and then has nothing to draw.
      if bar is some(drawn) and first <= drawn.last {
        (left, right) = (timeline.percent(first), timeline.percent(drawn.last))
        <span
          class="bar"
          class.runs-on={right == 100.0}
          style.left="{left}%"
          style.width="{right - left}%"
        ></span>
      }
    </span>
    <span class="standing">{standing(bar)}</span>
  </div>
}

fn standing(guarantee: Bar?) -> Text {
  bar = guarantee else return "not guaranteed"
  last = locale.date(bar.last)
  match bar.standing {
    :in_force => "through {last}"
    :ran_out => "ended {last}"
    :part_replaced => "removed {last}"
  }
}
