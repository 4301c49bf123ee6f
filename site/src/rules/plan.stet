// A plan is the whole document: one floor, what stands on it, its courts in order of rank, and how
// to paint them.
import json { Json }
import ./court { Court, Side }
import ./fixture { Fixture }
import ./geometry { Point, Rectangle }
import ./names { first_free }
import ./plan_v1 { PlanV1 }
import ./snap_moves { Reach }
import ./span { Span }
import ./ticks { half, mm }
import ./units { Units }

// The number of ways to combine courts grows very fast, and no floor is readable with more.
pub const most_courts = 20

pub const most_fixtures = 20

pub const widest_close_distance = mm(2000)
pub const widest_break_gap = mm(200)
pub const shortest_piece_limit = mm(500)

pub type CloseDistance = Int where 0 <= it <= widest_close_distance
pub type BreakGap = Int where 0 <= it <= widest_break_gap
pub type ShortestPiece = Int where 0 <= it <= shortest_piece_limit

pub data Plan {
  name: Text = "Main gym",
  length: Side = mm(34_000),
  width: Side = mm(24_000),
  units: Units = :metric,
  snap_reach: Reach = mm(250),
  close_distance: CloseDistance = mm(200),
  break_gap: BreakGap = mm(25),
  // This default is for plans that were saved without it. A new plan starts from `Plan.bare`.
  shortest_piece: ShortestPiece = 0,
  courts: List<Court>,
  // These are in the order that they were added.
  fixtures: List<Fixture> = [],
}
  where courts.size <= most_courts
    and have_distinct_ids(courts)
    and fixtures.size <= most_fixtures
    and have_own_ids(fixtures, courts)

pub Plan is Json {
  is_saved = true
  version = 2
  fn upgrade(take old: PlanV1) -> Plan { old.in_ticks() }
}

fn have_distinct_ids(courts: [Court]) -> Bool {
  courts.all(court => courts.count(other => other.id == court.id) == 1)
}

// No fixture has a court's id either, so an id is enough to say what's selected or dragged.
fn have_own_ids(fixtures: [Fixture], courts: [Court]) -> Bool {
  fixtures.all(fixture => fixtures.count(other => other.id == fixture.id) == 1)
    and fixtures.all(fixture => courts.all(court => court.id != fixture.id))
}

pub fn Plan.bare() -> Plan { Plan { shortest_piece: mm(100), courts: [] } }

pub fn Plan.floor(self) -> Rectangle {
  claim result.x.from == 0 and result.x.to == @length
  claim result.y.from == 0 and result.y.to == @width

  Rectangle.between(Point { x: 0, y: 0 }, Point { x: @length, y: @width })
}

pub fn Plan.rank_of(self, id: Int) -> Int? { @courts.find_where(court => court.id == id) }

pub fn Plan.court(self, id: Int) -> Court? { @courts[try @rank_of(id)] }

pub fn Plan.fixture(self, id: Int) -> Fixture? { @fixtures.first_where(it => it.id == id) }

// What a court and a fixture have in common.
pub data Piece { key id: Int, name: Text, bounds: Rectangle, is_locked: Bool }

pub fn Plan.pieces(self) -> List<Piece> {
  @courts.map(it => Piece {
    id: it.id,
    name: it.name,
    bounds: it.bounds(),
    is_locked: it.is_locked,
  })
    + @fixtures.map(it => Piece {
      id: it.id,
      name: it.name,
      bounds: it.bounds(),
      is_locked: it.is_locked,
    })
}

pub fn Plan.piece(self, id: Int) -> Piece? { @pieces().first_where(it => it.id == id) }

pub fn Plan.is_full(self) -> Bool { @courts.size >= most_courts }

pub fn Plan.is_full_of_fixtures(self) -> Bool { @fixtures.size >= most_fixtures }

// Gives the court an id and a name of its own, and returns that id. It's ranked just below the
// other courts of its color, which are usually its own sport's, or else last.
pub fn Plan.add(edit self, court: Court) -> Int? {
  if @is_full() { return none }
  id = @free_id()
  after = @courts.find_last_where(other => other.color == court.color) else (@courts.size - 1)
  added = Court { ..court, id, name: @free_name(id, court.name), is_locked: false }
  @courts.insert(after + 1, added)
  id
}

// Gives the fixture an id and a name of its own, and returns that id.
// allow(slow-guard): there are few ids to compare.
pub fn Plan.add_fixture(edit self, fixture: Fixture) -> Int? {
  // The courts and the settings are all that the paint is worked out from.
  claim identical(self, Plan { ..old self, fixtures: @fixtures })

  if @is_full_of_fixtures() { return none }
  id = @free_id()
  @fixtures.push(Fixture { ..fixture, id, name: @free_name(id, fixture.name), is_locked: false })
  id
}

pub fn Plan.remove(edit self, id: Int) {
  claim if old @fixtures.any(it => it.id == id) {
    identical(self, Plan { ..old self, fixtures: @fixtures })
  }

  @courts.retain(court => court.id != id)
  @fixtures.retain(fixture => fixture.id != id)
}

fn Plan.free_id(self) -> Int {
  var id = 1
  while @piece(id) is not none { id += 1 }
  id
}

// A blank name is ignored.
pub fn Plan.rename(edit self, id: Int, name: Str) {
  claim if old @fixtures.any(it => it.id == id) {
    identical(self, Plan { ..old self, fixtures: @fixtures })
  }

  if name.is_blank() { return }
  free = @free_name(id, name.trim())
  if @court(id) is some(court) { @put(Court { ..court, name: free }) }
  if @fixture(id) is some(fixture) { @put_fixture(Fixture { ..fixture, name: free }) }
}

// The name, or one like it that nothing but the one with this id has.
fn Plan.free_name(self, id: Int, name: Str) -> Text {
  first_free(name, @pieces().filter(it => it.id != id).map(it => it.name))
}

// Replaces the court that has the same id, if it's still there.
// allow(slow-guard): there are few ids to compare.
pub fn Plan.put(edit self, court: Court) {
  claim identical(self, Plan { ..old self, courts: @courts }) and @courts.size == old @courts.size
  claim every rank, was in old @courts {
    identical(@courts[rank], if was.id == court.id { court } else { was })
  }

  rank = @rank_of(court.id) else return
  @courts[rank] = court
}

// Replaces the fixture that has the same id, if it's still there.
// allow(slow-guard): there are few ids to compare.
pub fn Plan.put_fixture(edit self, fixture: Fixture) {
  claim identical(self, Plan { ..old self, fixtures: @fixtures })
  claim @fixtures.size == old @fixtures.size
  claim every at, was in old @fixtures {
    identical(@fixtures[at], if was.id == fixture.id { fixture } else { was })
  }

  at = @fixtures.find_where(it => it.id == fixture.id) else return
  @fixtures[at] = fixture
}

pub fn Plan.centered(self, court: Court) -> Court {
  court.moved_to(
    half(@length) - half(court.extent(:x).size),
    half(@width) - half(court.extent(:y).size),
  )
}

pub fn Plan.centered_fixture(self, fixture: Fixture) -> Fixture {
  fixture.moved_to(half(@length) - half(fixture.across), half(@width) - half(fixture.down))
}

// The court after a slide, which ends on a whole step and keeps its middle on the floor.
pub fn Plan.slid(self, court: Court, right: Int, down: Int) -> Court {
  claim identical(result, Court { ..court, left: result.left, top: result.top })
  claim (right != 0 or result.left == court.left) and (down != 0 or result.top == court.top)

  court.moved_to(
    @slid_start(court.left, right, starts_on_floor(court.extent(:x).size, @length)),
    @slid_start(court.top, down, starts_on_floor(court.extent(:y).size, @width)),
  )
}

// A fixture slides in the same way, except that one that's mostly past a wall doesn't jump back.
pub fn Plan.slid_fixture(self, fixture: Fixture, right: Int, down: Int) -> Fixture {
  claim identical(result, Fixture { ..fixture, left: result.left, top: result.top })

  Fixture { left, top, .. } = fixture
  fixture.moved_to(
    @slid_start(left, right, starts_on_floor(fixture.across, @length).reaching(left)),
    @slid_start(top, down, starts_on_floor(fixture.down, @width).reaching(top)),
  )
}

// Where something of this size can start, and have its middle on the floor.
fn starts_on_floor(size: Int, room: Int) -> Span {
  Span { from: -half(size), to: room - half(size) }
}

fn Plan.slid_start(self, start: Int, distance: Int, limits: Span) -> Int {
  // Rounding a court that hasn't moved this way could pull it off a line that it shares.
  if distance == 0 { return start }
  @units.to_nearest_step(start + distance).clamp(limits.from, limits.to)
}
