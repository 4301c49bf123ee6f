// A plan is the whole document: one floor, what stands on it, its courts in order of rank, and how
// to paint them.
import json { Json }
import ./court { Court, Side }
import ./fixture { Fixture }
import ./geometry { Point, Rectangle }
import ./item { Item }
import ./names { first_free }
import ./plan_v1 { PlanV1 }
import ./snap_moves { Reach }
import ./ticks { mm }
import ./units { Units }

// The number of ways to combine courts grows very fast, and no floor is readable with more.
pub const most_courts = 20

pub const most_fixtures = 20

pub const widest_close_distance = mm(2000)
pub const widest_break_gap = mm(200)
pub const shortest_piece_limit = mm(500)

pub type CloseDistance = Int where 0 <= it <= widest_close_distance
pub type BreakGap = Int where 0 <= it <= widest_break_gap
pub type ShortestPiece = Int where 0 <= it <= shortest_piece_limit

pub data Plan {
  name: Text = "Main gym",
  length: Side = mm(34_000),
  width: Side = mm(24_000),
  units: Units = :metric,
  snap_reach: Reach = mm(250),
  close_distance: CloseDistance = mm(200),
  break_gap: BreakGap = mm(25),
  // This default is for plans that were saved without it. A new plan starts from `Plan.bare`.
  shortest_piece: ShortestPiece = 0,
  courts: List<Court>,
  // These are in the order that they were added.
  fixtures: List<Fixture> = [],
}
  where courts.size <= most_courts
    and have_distinct_ids(courts)
    and fixtures.size <= most_fixtures
    and have_own_ids(fixtures, courts)

pub Plan is Json {
  is_saved = true
  version = 2
  fn upgrade(take old: PlanV1) -> Plan { old.in_ticks() }
}

fn have_distinct_ids(courts: [Court]) -> Bool {
  courts.all(court => courts.count(other => other.id == court.id) == 1)
}

// No fixture has a court's id either, so an id is enough to say what's selected or dragged.
fn have_own_ids(fixtures: [Fixture], courts: [Court]) -> Bool {
  fixtures.all(fixture => fixtures.count(other => other.id == fixture.id) == 1)
    and fixtures.all(fixture => courts.all(court => court.id != fixture.id))
}

pub fn Plan.bare() -> Plan { Plan { shortest_piece: mm(100), courts: [] } }

pub fn Plan.floor(self) -> Rectangle {
  claim result.x.from == 0 and result.x.to == @length
  claim result.y.from == 0 and result.y.to == @width

  Rectangle.between(Point { x: 0, y: 0 }, Point { x: @length, y: @width })
}

pub fn Plan.rank_of(self, id: Int) -> Int? { @courts.find_where(court => court.id == id) }

pub fn Plan.court(self, id: Int) -> Court? { @courts[try @rank_of(id)] }

pub fn Plan.fixture(self, id: Int) -> Fixture? { @fixtures.first_where(it => it.id == id) }

pub fn Plan.item(self, id: Int) -> Item? {
  if @court(id) is some(court) { Item.court(court) } else { Item.fixture(try @fixture(id)) }
}

// The courts by rank, and then the fixtures.
pub fn Plan.items(self) -> List<Item> { @courts.map(Item.court) + @fixtures.map(Item.fixture) }

pub fn Plan.is_full_of_courts(self) -> Bool { @courts.size >= most_courts }

pub fn Plan.is_full_of_fixtures(self) -> Bool { @fixtures.size >= most_fixtures }

pub fn Plan.has_room_for(self, item: Item) -> Bool {
  match item {
    :court(_) => not @is_full_of_courts()
    :fixture(_) => not @is_full_of_fixtures()
  }
}

// Adds the item unlocked, with an id and a name of its own, and returns that id.
// allow(slow-guard): there are few ids to compare.
pub fn Plan.add(edit self, item: Item) -> Int? {
  // The courts and the settings are all that the paint is worked out from.
  claim if item is :fixture(_) { identical(self, Plan { ..old self, fixtures: @fixtures }) }

  if not @has_room_for(item) { return none }
  id = @free_id()
  match item.labeled(id, @free_name(id, item.name())).with_lock(false) {
    :court(court) => @courts.insert(@rank_for(court), court)
    :fixture(fixture) => @fixtures.push(fixture)
  }

  id
}

// A new court goes just below the others of its color, which are usually its own sport's, or else
// last.
fn Plan.rank_for(self, court: Court) -> Int {
  (@courts.find_last_where(other => other.color == court.color) else (@courts.size - 1)) + 1
}

// Replaces the court or the fixture that has the same id, if it's still there.
// allow(slow-guard): there are few ids to compare.
pub fn Plan.put(edit self, item: Item) {
  claim match item {
    :court(court) => identical(self, Plan { ..old self, courts: @courts })
      and @courts.size == old @courts.size
      and every rank, was in old @courts {
        identical(@courts[rank], if was.id == court.id { court } else { was })
      }
    :fixture(fixture) => identical(self, Plan { ..old self, fixtures: @fixtures })
      and @fixtures.size == old @fixtures.size
      and every at, was in old @fixtures {
        identical(@fixtures[at], if was.id == fixture.id { fixture } else { was })
      }
  }

  match item {
    :court(court) => if @rank_of(court.id) is some(rank) { @courts[rank] = court }
    :fixture(fixture) => if @fixtures.find_where(it => it.id == fixture.id) is some(at) {
      @fixtures[at] = fixture
    }
  }
}

pub fn Plan.remove(edit self, id: Int) {
  claim if old @fixtures.any(it => it.id == id) {
    identical(self, Plan { ..old self, fixtures: @fixtures })
  }

  @courts.retain(court => court.id != id)
  @fixtures.retain(fixture => fixture.id != id)
}

// A blank name is ignored.
pub fn Plan.rename(edit self, id: Int, name: Str) {
  claim if old @fixtures.any(it => it.id == id) {
    identical(self, Plan { ..old self, fixtures: @fixtures })
  }

  if name.is_blank() { return }
  item = @item(id) else return
  @put(item.labeled(id, @free_name(id, name.trim())))
}

fn Plan.free_id(self) -> Int {
  var id = 1
  while @item(id) is not none { id += 1 }
  id
}

// The name, or one that counts up from it, that no item has but the one with this id.
fn Plan.free_name(self, id: Int, name: Str) -> Text {
  first_free(name, @items().filter(it => it.id() != id).map(it => it.name()))
}
