// The plan that's being edited, which is saved in the browser, and what's selected in it.
import storage
import extra/undo { History }
import ../rules/court { Court }
import ../rules/example
import ../rules/fixture { Fixture }
import ../rules/item { Item }
import ../rules/plan { Plan }
import ../rules/slide { Slide, after_slide }

pub var slide: Slide? = none
var history = History<Plan>.new()
var selected_id: Int? = none

// Undo mustn't erase what another tab has done.
live store = storage.slot("plan", example.plan(), on.outside_change: @history.clear())

pub live plan = after_slide(@store.value, @slide)
pub live units = @store.value.units
pub live selected = if @selected_id is some(id) { @plan.item(id) } else { none }
pub live is_unreadable = @store.is_unreadable
pub live can_undo = @history.can_undo()
pub live can_redo = @history.can_redo()

// Every edit comes through here, and is one step for Undo.
pub fn change(make_change: fn(edit Plan)) {
  var next = copy @store.value
  make_change(edit next)
  if next == @store.value { return }
  @history.record(@store.value)
  @store.set(next)
}

pub fn replace_item(id: Int, changed: fn(Item) -> Item) {
  change(it => it.put(changed(it.item(id) else return)))
}

// These two are for the details that only one kind of item has.
pub fn change_court(id: Int, make_change: fn(edit Court)) {
  var court = @store.value.court(id) else return
  make_change(edit court)
  change(it => it.put(:court(court)))
}

pub fn change_fixture(id: Int, make_change: fn(edit Fixture)) {
  var fixture = @store.value.fixture(id) else return
  make_change(edit fixture)
  change(it => it.put(:fixture(fixture)))
}

pub fn undo() {
  var earlier = copy @store.value
  if @history.undo(edit earlier) { @store.set(earlier) }
}

pub fn redo() {
  var later = copy @store.value
  if @history.redo(edit later) { @store.set(later) }
}

pub fn select(id: Int?) { @selected_id = id }

pub fn add(item: Item) {
  change(it => if it.add(item) is some(id) { select(id) })
}

pub fn show_slide(slide: Slide?) { @slide = slide }

pub fn drop_slide() {
  dropped = @slide.take()
  change(it => it = after_slide(it, dropped))
}
