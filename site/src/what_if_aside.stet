// What stands beside a preview's rounds.
import ../../src/what_if { Survivor, Toll }
import ./figures { meters, plus_surplus, whole_euros }
import ./gauge { Gauge }

pub view Tolls(tolls: [Toll]) {
  <section>
    <h2>"Who would feel it"</h2>
    <ul class="list tolls">
      for toll in tolls {
        <li>
          <div>
            {toll.name}
            <small>
              if toll.merchandiser is some(name) { "{name} · " }
              "{toll.lost} of {figures.styles(toll.styles)}"
            </small>
          </div>
          <span class="number">{whole_euros(toll.sales_lost)}</span>
        </li>
      }
    </ul>
  </section>
}

pub view Survivors(fabrics: [Survivor]) {
  <section>
    <h2>"Fabrics that would hold"</h2>
    <ul class="list survivors">
      for fabric in fabrics {
        Survivor { minimum, planned, left, surplus, .. } = fabric
        <li>
          <div>
            {fabric.name}
            <Gauge left={left} surplus={surplus} lost={planned - left} minimum={minimum}/>
            <small>
              "From {meters(planned)} to {meters(left)}{plus_surplus(surplus)}, with {meters(left + surplus - minimum)} to spare."
            </small>
          </div>
        </li>
      }
    </ul>
  </section>
}
