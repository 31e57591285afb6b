// What the plan shows while there's no string in the water.

pub view FirstSteps() {
  <div class="card stack">
    <h2>"No strings in the water"</h2>
    <ol>
      <li><a href="/sketch">"Sketch your waters"</a>": the harbor, the land and each ground."</li>
      <li><a href="/sketch?tool=string">"Mark your strings"</a>" where they're set."</li>
      <li><a href="/log">"Log each trip"</a>". The plan gets sharper with every haul."</li>
    </ol>
  </div>
}
