// Setting a new string, or correcting how one was first set.
import time
import widgets/dialog
import ../rules/aftermath
import ../rules/book { PotString }
import ../rules/history { Setting }
import ../store
import ../words

type SomePots = Int where 1 <= it <= 999, "Give from 1 to 999 pots."

pub view NewString(offered: Setting, on.close) {
  var name = ""
  var pots: SomePots = offered.pots
  var date = words.date_of(offered.day)
  var problem: Text? = none

  fn save() {
    typed = copy @name
    first = Setting { ..offered, day: @date.day_number(), pots: @pots }
    @problem = store.change_today((book, today) => book.add_string(typed, first, today))
    if @problem is none { on.close() }
  }

  <dialog.Dialog aria-label="A new string" on.close={on.close()}>
    <form on.submit={save()}>
      <h2>"A new string on {store.sketch.name_at(offered.spot)}"</h2>
      <Fields name={edit @name} pots={edit @pots} date={edit @date}/>
      if @problem is some(message) { <p class="danger" role="alert">{message}</p> }
      <footer>
        <button type="button" on.click={on.close()}>"Cancel"</button>
        <button class="primary">"Add the string"</button>
      </footer>
    </form>
  </dialog.Dialog>
}

pub view ChangeString(id: Int, on.close) {
  if store.book.string(id) is some(string) {
    <Correction key={id} string={string} on.close={on.close()}/>
  }
}

view Correction(string: PotString, on.close) {
  var name = copy string.name
  var pots: SomePots = string.history.first.pots
  var date = words.date_of(string.history.first.day)
  var spot = string.history.first.spot
  var problem: Text? = none

  live mended = Setting { day: @date.day_number(), spot: @spot, pots: @pots }
  live remarks = words.aftermath(
    aftermath.of_first_setting(string.history, @mended, store.sketch),
    store.sketch,
    "hauls",
  )

  fn choose_ground(id: Int?) {
    ground = store.sketch.grounds.first_where(it => it.id == id) else return
    taken = store.book.in_water().map(it => it.setting.spot)
    is_where_it_was = store.sketch.ground_at(string.history.first.spot) == id
    @spot = if is_where_it_was {
      string.history.first.spot
    } else {
      store.sketch.free_spot(ground, taken) else return
    }
  }

  fn save() {
    (id, typed, first) = (string.id, copy @name, @mended)
    @problem = store.change_today((book, today) => book.change_string(id, typed, first, today))
    if @problem is none { on.close() }
  }

  action remove() {
    skip if running

    (id, hauls) = (string.id, string.history.soaks.size)
    detail = "Its {hauls.with_noun("haul", "hauls")} would go too. To keep its record, log it as brought ashore instead."
    if hauls == 0
        or await dialog.confirm(
          "Remove {string.name} from the book?",
          detail: detail,
          accept: "Remove",
          is_destructive: true,
        ) {
      _ = store.change(book => book.remove_string(id))
      await on.close()
    }
  }

  <dialog.Dialog aria-label="Change a string" on.close={on.close()}>
    <form on.submit={save()}>
      <h2>"How {string.name} was first set"</h2>
      <p class="muted">
        "This is for mending a mistake. Lost pots and moves go in when you log a trip."
      </p>
      <Fields name={edit @name} pots={edit @pots} date={edit @date}/>
      <label>
        "Where"
        <select value={store.sketch.ground_at(@spot)} on.change={choose_ground(value)}>
          if store.sketch.ground_at(@spot) is none { <option value="">"Open water"</option> }
          for ground in store.sketch.grounds { <option value="{ground.id}">{ground.name}</option> }
        </select>
      </label>
      if not @remarks.is_empty() { <p class="muted remark">{@remarks.join(" ")}</p> }
      if @problem is some(message) { <p class="danger" role="alert">{message}</p> }
      <footer>
        <button type="button" class="ghost danger" on.click={remove()}>"Remove it"</button>
        <button type="button" on.click={on.close()}>"Cancel"</button>
        <button class="primary">"Save"</button>
      </footer>
    </form>
  </dialog.Dialog>
}

view Fields(edit name: Text, edit pots: SomePots, edit date: time.Date) {
  <label>"Name" <input autofocus autocomplete="off" maxlength="30" value={edit @name}/></label>
  <label>"Pots" <input inputmode="numeric" required value={edit @pots}/></label>
  <label>"Day it was set" <input type="date" required value={edit @date}/></label>
}
