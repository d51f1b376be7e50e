// Where taking one article out of a bundle would let the rest begin sooner.
import time { Date }
import ./readiness { Answers, Opening, bundle_opening, outlook }

// `index` is the position of the article to take out, and `rest` is when the others could open.
pub data Split { index: Size, rest: Opening }

pub fn find(articles: [Answers], today: Date) -> Split? {
  // A split that's suggested does what it says.
  claim if result is some(split) {
    split.index < articles.size
      and split.rest == bundle_opening(without(articles, split.index))
      and is_sooner(split.rest, bundle_opening(articles), today)
  }

  // None that would help is missed.
  claim if result is none and articles.size >= 2 {
    every index in 0..articles.size {
      not is_sooner(bundle_opening(without(articles, index)), bundle_opening(articles), today)
    }
  }

  // No day is lost on which the rest could have opened.
  claim if articles.size >= 2 {
    every index in 0..articles.size {
      if gains_a_day(without(articles, index), articles, today) { result?.index == index }
    }
  }

  // A bundle that can open today is left whole.
  claim if outlook(articles, today, today) is :clear { result is none }

  // The chair is never told to break up a bundle for nothing.
  claim if result is some(split) {
    articles.size >= 2
      and split.rest is not :undated
      and split.rest.is_before(bundle_opening(articles))
  }

  if articles.size < 2 { return none }
  whole = bundle_opening(articles)
  for index in 0..articles.size {
    rest = bundle_opening(without(articles, index))
    if is_sooner(rest, whole, today) { return Split { index, rest } }
  }

  none
}

// Whether there's a day, from today on, when the rest would be under "Can open" and the whole
// wouldn't.
spec fn gains_a_day(rest: [Answers], whole: [Answers], today: Date) -> Bool {
  any day: Date {
    today <= day
      and outlook(rest, today, day) is :clear
      and outlook(whole, today, day) is not :clear
  }
}

// Once a bundle's date has come, an even earlier date gains nothing. It then only helps to leave
// articles on which nobody is waiting at all.
pub fn is_sooner(rest: Opening, whole: Opening, today: Date) -> Bool {
  claim result == match (rest, whole) {
    (:now, :on(_)) | (:now, :undated) | (:on(_), :undated) => true
    (:on(sooner), :on(later)) => sooner < later and today < later
    else => false
  }

  rest.is_before(whole) and (rest is :now or not whole.is_by(today))
}

pub fn without(articles: [Answers], index: Size) -> List<Answers> {
  require index < articles.size
  claim result.size == articles.size - 1
  claim every i in 0..result.size {
    result[i] == articles[if i < index { i } else { i + 1 }]
  }

  articles[..index] + articles[index + 1..]
}
