// Which of the playable groups the page and the sheet show.
import ./court { Court }
import ./fixture { Fixture }
import ./geometry { Rectangle }
import ./together { Group, playable_groups }

// Many small courts can be combined in over a thousand ways.
pub const largest_shown = 24

// `more` is the number of groups that aren't shown.
pub data Listing { shown: List<Group>, more: Int }

// The largest groups, and then the first for each court that's still in none, going down the ranks.
pub fn listing(courts: [Court], floor: Rectangle, fixtures: [Fixture]) -> Listing {
  // A court is shown just when it's on the floor and isn't blocked.
  claim every a in 0..courts.size {
    result.shown.any(group => group.has(a))
      == (floor.contains(courts[a].bounds()) and not fixtures.any(it => it.blocks(courts[a])))
  }

  // The 24 largest come first. No group is made up or shown twice, and the rest are counted.
  spec all = playable_groups(courts, floor, fixtures)
  claim every i in 0..min(24, all.size) { result.shown.get(i) == all[i] }
  claim every group in result.shown { all.has(group) }
  claim result.shown.all_distinct(group => group)
  claim result.shown.size + result.more == all.size

  groups = playable_groups(courts, floor, fixtures)
  var shown: List<Group> = groups.first_items(largest_shown)
  for rank in 0..courts.size {
    if shown.any(group => group.has(rank)) { continue }
    if groups.first_where(group => group.has(rank)) is some(group) { shown.push(group) }
  }

  Listing { shown, more: groups.size - shown.size }
}
