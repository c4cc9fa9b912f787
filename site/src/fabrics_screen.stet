// Every fabric, with its mill's minimum.
import ../../src/fabrics
import ./layout { Shell }

view FabricsScreen() at "/fabrics" in Shell {
  live listed = await Server.fabrics.list()

  <title>"Fabrics"</title>
  <h1>"Fabrics"</h1>
  <ul class="list">
    for fabric in @listed {
      <li>"{fabric.details.name}: at least {fabric.details.minimum} m"</li>
    }
  </ul>
}
