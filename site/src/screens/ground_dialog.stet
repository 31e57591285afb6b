// Naming a ground that's just been drawn, or changing one.
import widgets/dialog
import ../rules/geometry { Outline }
import ../rules/sketch { Room }
import ../store

pub view NewGround(outline: Outline, on.close) {
  var name = ""
  var room: Room = 3
  var problem: Text? = none

  fn save() {
    (typed, strings, shape) = (copy @name, @room, copy outline)
    @problem = store.change(book => book.add_ground(typed, strings, shape))
    if @problem is none { on.close() }
  }

  <dialog.Dialog aria-label="A new ground" on.close={on.close()}>
    <form on.submit={save()}>
      <h2>"A new ground"</h2>
      <Fields name={edit @name} room={edit @room} problem={@problem}/>
      <footer>
        <button type="button" on.click={on.close()}>"Cancel"</button>
        <button class="primary">"Add the ground"</button>
      </footer>
    </form>
  </dialog.Dialog>
}

pub view ChangeGround(id: Int, on.close) {
  var name: Text = store.sketch.name_of(id)
  var room: Room = store.sketch.ground(id)?.room else 3
  var problem: Text? = none

  fn save() {
    (changed, typed, strings) = (id, copy @name, @room)
    @problem = store.change(book => book.change_ground(changed, typed, strings))
    if @problem is none { on.close() }
  }

  fn erase() {
    erased = id
    _ = store.change(book => book.remove_ground(erased))
    on.close()
  }

  <dialog.Dialog aria-label="Change a ground" on.close={on.close()}>
    <form on.submit={save()}>
      <h2>"Change a ground"</h2>
      <Fields name={edit @name} room={edit @room} problem={@problem}/>
      <p class="muted">
        "To reshape it, erase it and draw it again. It gets back the hauls that soaked inside it."
      </p>
      <footer>
        <button type="button" class="ghost danger" on.click={erase()}>"Erase it"</button>
        <button type="button" on.click={on.close()}>"Cancel"</button>
        <button class="primary">"Save"</button>
      </footer>
    </form>
  </dialog.Dialog>
}

view Fields(edit name: Text, edit room: Room, problem: Text?) {
  <label>"Name" <input autofocus autocomplete="off" maxlength="30" value={edit @name}/></label>
  <label>
    "Strings it has room for"
    <input inputmode="numeric" required value={edit @room}/>
    <small>"The plan won't move more than this onto it."</small>
  </label>
  if problem is some(message) { <p class="danger" role="alert">{message}</p> }
}
