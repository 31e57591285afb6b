// The frame round every screen.
import calls { CallError }
import icons { Icon }
import router
import widgets/dialog
import widgets/toasts
import widgets/tooltips
import ./device { Device, ThisDevice }
import ./keeping { Keeping, Notices }
import ./screens/grounds
import ./screens/hauls
import ./screens/sketching
import ./store
import ./screens/log
import ./screens/plan

with Device = ThisDevice {}

pub view Layout(children: view()) {
  <div class="shell">
    <header>
      <a class="brand" href="/"><img src="/crab.svg" alt=""/>"Crab Pot Haul Book"</a>
      <nav>
        <a href="/" aria-current={current("")}><Icon name={icons.ship}/>"Plan"</a>
        <a href="/log" aria-current={current("log")}>
          <Icon name={icons.pencil_line}/>"Log a trip"
        </a>
        <a href="/grounds" aria-current={current("grounds")}>
          <Icon name={icons.chart_spline}/>"Grounds"
        </a>
        <a href="/book" aria-current={current("book")}><Icon name={icons.book_open}/>"Book"</a>
        <a href="/sketch" aria-current={current("sketch")}><Icon name={icons.map}/>"Sketch"</a>
      </nav>
      <div class="row tools">
        <button
          class="ghost icon"
          aria-label="Undo"
          data-tip="Undo"
          disabled={not store.can_undo}
          on.click={store.step_back()}
        >
          <Icon name={icons.undo_2}/>
        </button>
        <button
          class="ghost icon"
          aria-label="Redo"
          data-tip="Redo"
          disabled={not store.can_redo}
          on.click={store.step_forward()}
        >
          <Icon name={icons.redo_2}/>
        </button>
      </div>
    </header>
    <main class="flow">
      <Notices/>
      children()
      <Keeping/>
    </main>
    <dialog.ConfirmDialog/>
    <toasts.ToastList/>
    <tooltips.Tooltips/>
  </div>
}

fn current(screen: Str) -> Literal? {
  if (router.segments().first() else "") == screen { "page" } else { none }
}

view NotFound(_error: CallError) at else in Layout {
  <div class="empty">
    <Icon name={icons.compass}/>
    <h1>"That page is off the chart"</h1>
    <a href="/">"Back to the plan"</a>
  </div>
}
