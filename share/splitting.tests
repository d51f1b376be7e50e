import ./readiness { Stance, march }

// An article on which one delegation is ready, and another says this.
fn article(stance: Stance?) -> Answers { [:ready, stance] }

fn due(day: Int) -> Answers { article(Stance.awaiting(march(day))) }

fn only(index: Size, rest: Opening) -> List<Split> {
  [Split { index, rest, rest_has_overdue: false }]
}

test "the one latest article is split off, and the rest open on the next latest date" {
  expect find([due(5), due(9), due(3)], march(1)) == only(1, :on(march(5)))
  expect find([article(:no_concern), due(2)], march(1)) == only(1, :now)
}

test "splitting off the one undated article gives the rest a date" {
  expect find([article(none), due(9), due(3)], march(1)) == only(0, :on(march(9)))
}

test "no split helps if two articles hold a bundle up equally" {
  expect find([due(9), due(3), due(9)], march(1)).is_empty()
  expect find([article(none), due(3), article(none)], march(1)).is_empty()
}

test "a lone article or a bundle that's ready isn't split" {
  expect find([], march(1)).is_empty() and find([due(9)], march(1)).is_empty()
  expect find([article(:ready), article(:ready)], march(1)).is_empty()
}

test "a bundle that's due today can open, and isn't split" {
  expect find([each(article(:ready), due(5)), due(5)], march(5)).is_empty()
}

test "once a bundle's date has passed, it's only split if that leaves no overdue word" {
  expect find([due(3), due(5)], march(6)).is_empty()
  expect find([article(:ready), due(5)], march(6)) == only(1, :now)
  expect find([due(3), due(5)], march(5)) == only(0, :on(march(5)))
}

test "an article that's both overdue and the latest is suggested once" {
  both: Answers = [:awaiting(march(3)), :awaiting(march(9))]
  expect find([due(7), both], march(5)) == only(1, :on(march(7)))
}

test "beside a missing answer, splitting off overdue word gains nothing" {
  expect find([due(3), article(none)], march(5))
    == [Split { index: 1, rest: :on(march(3)), rest_has_overdue: true }]
}

// Each number stands for an article: 0 is ready, 9 is unanswered, and the others are days in March.
type Wait = Int where 0 <= it <= 9

test "with nothing overdue, just an article that's later than all the others is split off" (
  waits: List<Wait>,
) {
  articles = waits.map(wait => match wait {
    0 => article(:ready)
    9 => article(none)
    else => due(wait + 1)
  })

  longest = waits.max() else 0
  has_one_latest = waits.size >= 2 and waits.count(wait => wait == longest) == 1
  latest_one: List<Size> = if has_one_latest { [waits.find(longest) else never] } else { [] }
  expect find(articles, march(1)).map(split => split.index) == latest_one
}
