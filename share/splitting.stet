// Where taking one article out of a bundle would let the rest begin sooner.
import time { Date }
import ./readiness {
  Answers, Opening, article_opening, bundle_opening, has_overdue, latest, outlook,
}

// `index` is the position of the article to take out, and `rest` is the others' date.
pub data Split { index: Size, rest: Opening, rest_has_overdue: Bool }

// Returns the splits that help. One that leaves no overdue word in the rest comes first.
pub fn find(articles: [Answers], today: Date) -> List<Split> {
  // Every split that helps is suggested, and no other.
  claim every split in result {
    split.is_true_of(articles, today) and helps(articles, split.index, today)
  }

  claim every index in 0..articles.size {
    if helps(articles, index, today) {
      any split in result { split.index == index }
    }
  }

  claim every i in 1..result.size { result[i - 1].rest_has_overdue <= result[i].rest_has_overdue }
  claim every index: Int { result.count(split => split.index == index) <= 1 }

  // A bundle that can open today is left whole.
  claim if outlook(articles, today, today) is :clear { result.is_empty() }

  // The chair is never told to break up a bundle for nothing.
  claim every split in result {
    articles.size >= 2
      and split.rest is not :undated
      and (split.rest.is_before(bundle_opening(articles))
        or (is_overdue(articles, today) and not split.rest_has_overdue))
  }

  if articles.size < 2 { return [] }
  whole = bundle_opening(articles)
  whole_has_overdue = articles.any(answers => has_overdue(answers, today))
  splits = every_split(articles, today)
  prove every split in splits {
    split.is_sooner(whole, whole_has_overdue, today) == helps(articles, split.index, today)
  } by {
    sooner_is_what_helps(articles, split, today)
  }

  var helpful = splits.filter(split => split.is_sooner(whole, whole_has_overdue, today))
  prove every index in 0..articles.size {
    if helps(articles, index, today) { helpful.has(splits[index]) }
  }

  helpful.sort_by(split => split.rest_has_overdue)
  helpful
}

fn every_split(articles: [Answers], today: Date) -> List<Split> {
  claim result.size == articles.size
  claim every i in 0..result.size {
    result[i].index == i and result[i].is_true_of(articles, today)
  }

  openings = articles.map(article_opening)
  overdue = articles.map(answers => has_overdue(answers, today))
  prove every i in 0..articles.size {
    openings.without(i) == articles.without(i).map(article_opening)
  }

  List.filled_by(articles.size, index => Split {
    index,
    rest: latest(openings[..index] + openings[index + 1..]),
    rest_has_overdue: overdue[..index].has(true) or overdue[index + 1..].has(true),
  })
}

// Once a bundle's date has come, an even earlier date gains nothing, but being rid of overdue word
// does.
fn Split.is_sooner(self, whole: Opening, whole_has_overdue: Bool, today: Date) -> Bool {
  if @rest is :undated { return false }
  (@rest.is_before(whole) and not whole.is_by(today))
    or (whole_has_overdue and not @rest_has_overdue)
}

// ## What the claims mean

pub spec fn helps(articles: [Answers], index: Int, today: Date) -> Bool {
  rest = articles.without(index)
  articles.size >= 2
    and (gains_a_day(rest, articles, today) or might_gain_a_day(rest, articles, today))
}

// Whether there's a day, from today on, when the rest would be under "Can open" and the whole
// wouldn't.
spec fn gains_a_day(rest: [Answers], whole: [Answers], today: Date) -> Bool {
  any day: Date {
    today <= day
      and outlook(rest, today, day) is :clear
      and outlook(whole, today, day) is not :clear
  }
}

// Whether the rest has overdue word but no missing answer, and the whole is undated, or is dated
// after both today and the rest.
spec fn might_gain_a_day(rest: [Answers], whole: [Answers], today: Date) -> Bool {
  is_overdue(rest, today) and match (bundle_opening(rest), bundle_opening(whole)) {
    (:on(_), :undated) => true
    (:on(sooner), :on(later)) => today < later and sooner < later
    else => false
  }
}

pub spec fn is_overdue(articles: [Answers], today: Date) -> Bool {
  any answers in articles { has_overdue(answers, today) }
}

pub spec fn Split.is_true_of(self, articles: [Answers], today: Date) -> Bool {
  @index < articles.size
    and @rest == bundle_opening(articles.without(@index))
    and @rest_has_overdue == is_overdue(articles.without(@index), today)
}

proof fn sooner_is_what_helps(articles: [Answers], split: Split, today: Date) {
  require articles.size >= 2, split.is_true_of(articles, today)
  claim split.is_sooner(bundle_opening(articles), is_overdue(articles, today), today)
    == helps(articles, split.index, today)

  // If any day is gained, the first on which the rest could open is.
  rest = articles.without(split.index)
  first_day = if split.rest is :on(day) and today < day { day } else { today }
  prove gains_a_day(rest, articles, today)
    == (outlook(rest, today, first_day) is :clear
      and outlook(articles, today, first_day) is not :clear)
}
