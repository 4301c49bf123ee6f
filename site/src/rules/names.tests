import ./court { Court }
import ./samples { plan_of }
import ./sports

fn named(name: Str) -> Court { Court { ..sports.badminton, name } }

type Number = Int where 0 <= it <= 1000
type Ahead = Int where 0 <= it <= 4

test "a taken name counts up from its number to the first that's free" (
  number: Number,
  taken: List<Ahead>,
) {
  stem = each("Under ", "U", "", "Gym 2, court ", "Año-")
  numbers = Set.of(taken).keys().map(ahead => number + ahead)
  var free: Int = number
  while numbers.has(free) { free += 1 }

  // It's the same for a court that's added and for one that's renamed.
  courts = numbers.map(it => named("{stem}{it}"))
  expect plan_of(courts + [named("{stem}{number}")]).courts.last()?.name == "{stem}{free}"
  var plan = plan_of([named("Other")] + courts)
  plan.rename(1, "{stem}{number}")
  expect plan.courts[0].name == "{stem}{free}"
}

test "counting up carries, keeps leading zeros, and has no largest number" {
  (name, next) = each(
    ("Court 9", "Court 10"),
    ("Court 199", "Court 200"),
    ("Court 007", "Court 008"),
    ("Court 09", "Court 10"),
    ("Court 9223372036854775807", "Court 9223372036854775808"),
    ("99999999999999999999", "100000000000000000000"),
    ("Court 9b", "Court 9b 2"),
    ("Café", "Café 2"),
  )
  expect plan_of([named(name), named(name)]).courts[1].name == next
}
