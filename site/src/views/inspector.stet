// The measurements and settings of whatever is selected.
import icons { Icon }
import ../editing/cabinet_placing
import ../editing/things { Thing }
import ../model/geometry { Rect, Run, Side, Span, rect }
import ../model/plan {
  Cabinet, CabinetKind, Condition, Finish, Opening, OpeningKind, Patch, Room, WetWall,
}
import ../state/commands
import ../state/editor
import ../state/store
import ../wording/closet_wording
import ../wording/thing_wording
import ./fields { LengthField, NameField, Switch }

pub view Selected() {
  if editor.selected is some(thing) { <Inspector key={thing.id()} thing={thing}/> }
}

view Inspector(thing: Thing) {
  <section class="inspector" aria-label="Selected">
    <header>
      <h2>{title_of(thing)}</h2>
      <button
        class="ghost icon small"
        aria-label="Delete"
        data-tip="Delete"
        on.click={commands.run(:delete)}
      >
        <Icon name={icons.trash_2}/>
      </button>
      <button
        class="ghost icon small"
        aria-label="Deselect"
        data-tip="Deselect"
        on.click={editor.select(none)}
      >
        <Icon name={icons.x}/>
      </button>
    </header>
    match thing {
      :room(room) => <RoomFields room={room}/>
      :opening(opening) => <OpeningFields opening={opening}/>
      :cabinet(cabinet) => <CabinetFields cabinet={cabinet}/>
      :patch(patch) => <PatchFields patch={patch}/>
    }
  </section>
}

fn title_of(thing: Thing) -> Text {
  match thing {
    :room(room) => room.name
    :opening(_) => "Opening"
    :cabinet(cabinet) => cabinet.kind.label
    :patch(patch) => "Patch {patch.letter()}"
  }
}

view BoxFields(box: Rect, on.set: Rect) {
  <LengthField
    label="East–west"
    inches={box.x.length()}
    on.set={on.set(Rect(box.x.resized(value), box.y))}
  />
  <LengthField
    label="North–south"
    inches={box.y.length()}
    on.set={on.set(Rect(box.x, box.y.resized(value)))}
  />
}

view RoomFields(room: Room) {
  <NameField name={room.name} on.set={store.put(:room(Room { ..room, name: value }))}/>
  <BoxFields box={room.box} on.set={store.put(:room(Room { ..room, box: value }))}/>
  <label>
    "Floor"
    <select value={room.finish} on.change={store.put(:room(Room { ..room, finish: value }))}>
      for finish in Finish.all { <option value={finish.name}>{finish.label}</option> }
    </select>
  </label>
  <LengthField
    label="Ceiling"
    inches={room.ceiling}
    on.set={store.put(:room(Room { ..room, ceiling: value }))}
  />
  <Switch
    label="Closet"
    is_on={room.is_closet}
    on.set={store.put(:room(Room { ..room, is_closet: value }))}
  />
  if closet_wording.describe(store.repair, room) is some(verdict) {
    <p class="verdict full">{verdict}</p>
  }
  <div class="chips full" role="group" aria-label="In this room">
    for opening in store.plan.openings.filter(
      it => Side.all.any(side => room.box.edge(side).overlaps(it.run))
    ) {
      <button class="small" on.click={editor.select(opening.id)}>
        {thing_wording.opening_by_destination(store.plan, opening, room)}
      </button>
    }
    for cabinet in store.plan.cabinets_in(room) {
      <button class="small" on.click={editor.select(cabinet.id)}>{cabinet.kind.label}</button>
    }
  </div>
}

view OpeningFields(opening: Opening) {
  fn set_width(inches: Int) {
    store.put(:opening(Opening {
      ..opening,
      run: Run { ..opening.run, span: opening.run.span.resized(inches) },
    }))
  }

  <label>
    "Kind"
    <select
      value={opening.kind}
      on.change={store.put(:opening(Opening { ..opening, kind: value }))}
    >
      for kind in OpeningKind.all { <option value={kind.name}>{kind.label}</option> }
    </select>
  </label>
  <LengthField
    label="Width"
    is_small={true}
    inches={opening.run.span.length()}
    on.set={set_width(value)}
  />
  <Switch
    label="Has a threshold"
    is_on={opening.has_threshold}
    on.set={store.put(:opening(Opening { ..opening, has_threshold: value }))}
  />
  <p class="verdict full">{thing_wording.about_opening(store.plan, opening)}</p>
}

view CabinetFields(cabinet: Cabinet) {
  fn reshape(back: Side, width: Int, depth: Int) {
    room = store.plan.room(cabinet.room) else return
    store.put(:cabinet(cabinet_placing.refitted(cabinet, room, back, width, depth)))
  }

  <label class="full">
    "Kind"
    <select
      value={cabinet.kind}
      on.change={store.put(:cabinet(Cabinet { ..cabinet, kind: value }))}
    >
      for kind in CabinetKind.all { <option value={kind.name}>{kind.label}</option> }
    </select>
  </label>
  <LengthField
    label="Width"
    is_small={true}
    inches={cabinet.width()}
    on.set={reshape(cabinet.back, value, cabinet.depth())}
  />
  <LengthField
    label="Depth"
    is_small={true}
    inches={cabinet.depth()}
    on.set={reshape(cabinet.back, cabinet.width(), value)}
  />
  <label class="full">
    "Back is to the"
    <select value={cabinet.back} on.change={reshape(value, cabinet.width(), cabinet.depth())}>
      for side in Side.all { <option value={side.name}>{side.label}</option> }
    </select>
  </label>
  if cabinet.kind.mount != :appliance {
    <label class="full">
      "Condition"
      <select
        value={cabinet.condition}
        on.change={store.put(:cabinet(Cabinet { ..cabinet, condition: value }))}
      >
        for condition in Condition.all {
          <option value={condition.name}>{condition.label}</option>
        }
      </select>
    </label>
  }
  <p class="verdict full">{thing_wording.about_cabinet(store.repair, cabinet)}</p>
}

view PatchFields(patch: Patch) {
  fn set_wall(wet: WetWall) { store.put(:patch(Patch { ..patch, wet: :wall(wet) })) }

  <NameField name={patch.name} on.set={store.put(:patch(Patch { ..patch, name: value }))}/>
  match patch.wet {
    :floor(box) => <BoxFields
      box={box}
      on.set={store.put(:patch(Patch { ..patch, wet: :floor(value) }))}
    />
    :wall(wet) => {
      <LengthField
        label="Length"
        inches={wet.span.length()}
        on.set={set_wall(WetWall { ..wet, span: wet.span.resized(value) })}
      />
      <LengthField
        label="Water line"
        is_small={true}
        inches={wet.height}
        on.set={set_wall(WetWall { ..wet, height: value })}
      />
    }
  }
  <p class="verdict full">
    {thing_wording.about_patch(store.plan, store.policy, store.ledger, patch)}
  </p>
  for room in store.plan.rooms {
    warning = thing_wording.sliver_warning(patch, room) else continue
    <p class="sliver full">{warning}</p>
  }
}
