// The patches and the rooms, as lists to select from.
import ../model/lengths
import ../state/commands
import ../state/editor
import ../state/store
import ./estimate_panel { dollars }

pub view Contents() {
  <section class="contents patches">
    <h2>"Wet patches"</h2>
    for patch in store.plan.patches {
      lines = store.lines.filter(it => it.heading.cause.patch == patch.id)
      <Entry id={patch.id}>
        <span class="letter">{patch.letter()}</span>
        " " <span class="name">{patch.name}</span>
        " " <small>{dollars(lines.total(store.policy))}</small>
      </Entry>
    }
    if store.plan.patches.is_empty() { <p class="muted">"None yet."</p> }
  </section>
  <section class="contents rooms">
    <h2>"Rooms"</h2>
    for room in store.plan.rooms {
      <Entry id={room.id}>
        <span class="name">{room.name}</span> " " <small>{lengths.size_text(room.box)}</small>
      </Entry>
    }
    if store.plan.rooms.is_empty() { <p class="muted">"None yet."</p> }
  </section>
}

view Entry(id: Int, children: view()) {
  <button
    class="plain"
    aria-pressed={editor.selected?.id() == id}
    on.click={editor.go_to(id)}
    on.keydown={commands.nudge_by_key(event)}
  >
    children()
  </button>
}
