import ./readiness { Stance, march }

// An article on which one delegation is ready, and another says this.
fn article(stance: Stance?) -> Answers { [:ready, stance] }

fn due(day: Int) -> Answers { article(Stance.awaiting(march(day))) }

test "the one latest article is split off, and the rest open on the next latest date" {
  expect find([due(5), due(9), due(3)], march(1)) == Split { index: 1, rest: :on(march(5)) }
  expect find([article(:no_concern), due(2)], march(1)) == Split { index: 1, rest: :now }
}

test "splitting off the one undated article gives the rest a date" {
  expect find([article(none), due(9), due(3)], march(1)) == Split { index: 0, rest: :on(march(9)) }
}

test "no split helps if two articles hold a bundle up equally" {
  expect find([due(9), due(3), due(9)], march(1)) is none
  expect find([article(none), due(3), article(none)], march(1)) is none
}

test "a lone article or a bundle that's ready isn't split" {
  expect find([], march(1)) is none and find([due(9)], march(1)) is none
  expect find([article(:ready), article(:ready)], march(1)) is none
}

test "once a bundle's date has come, it's only split if the rest is ready" {
  today = march(each(5, 6))
  expect find([due(3), due(5)], today) is none
  expect find([article(:ready), due(5)], today) == Split { index: 1, rest: :now }
}

// Each number stands for an article: 0 is ready, 9 is unanswered, and the others are days in March.
type Wait = Int where 0 <= it <= 9

test "a split is suggested just when one article is later than all the others" (waits: List<Wait>) {
  articles = waits.map(wait => match wait {
    0 => article(:ready)
    9 => article(none)
    else => due(wait + 1)
  })

  longest = waits.max() else 0
  has_one_latest = waits.size >= 2 and waits.count(wait => wait == longest) == 1
  expect find(articles, march(1))?.index == if has_one_latest { waits.find(longest) } else { none }
}
