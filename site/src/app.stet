// The frame round every screen.
import calls { CallError }
import icons { Icon }
import ./screens/plan

pub view Layout(children: view()) {
  <div class="shell">
    <header>
      <a class="brand" href="/"><img src="/crab.svg" alt=""/>"Crab Pot Haul Book"</a>
    </header>
    <main class="flow">children()</main>
  </div>
}

view NotFound(_error: CallError) at else in Layout {
  <div class="empty">
    <Icon name={icons.compass}/>
    <h1>"That page is off the chart"</h1>
    <a href="/">"Back to the plan"</a>
  </div>
}
