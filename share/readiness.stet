// How the delegations' answers decide when an article or a bundle can open.
import time { Date }

// What a delegation says about an article. One that has said nothing has none.
pub type Stance = ready | awaiting(Date) | no_concern

// How an answer stands today. A date that has passed doesn't make anyone ready.
pub type Status = unanswered | overdue | awaiting | ready | no_concern

pub fn status_of(answer: Stance?, today: Date) -> Status {
  match answer {
    none => :unanswered
    some(:awaiting(day)) => if day < today { :overdue } else { :awaiting }
    some(:ready) => :ready
    some(:no_concern) => :no_concern
  }
}

// Whether the delegation still has to answer, or to say what has become of its word.
pub fn is_owed(answer: Stance?, today: Date) -> Bool {
  claim result == (answer is none or (answer is some(:awaiting(due)) and due < today))

  status_of(answer, today) is :unanswered | :overdue
}

// What an absent delegation owes is set aside, as if the article didn't concern it.
pub fn what_counts(answer: Stance?, is_absent: Bool, today: Date) -> Stance? {
  if is_absent and is_owed(answer, today) { Stance.no_concern } else { answer }
}

// The earliest that something can open. It's `now` if nobody is waiting for anything.
pub type Opening = now | on(Date) | undated

// What each delegation has said about one article.
pub type Answers = List<Stance?>

// A bundle's date is the latest that any delegation gave for any of its articles, and one missing
// answer leaves it undated. So does having no delegations to ask.
pub fn bundle_opening(articles: [Answers]) -> Opening {
  claim (result is :undated) == any answers in articles {
    answers.is_empty() or any answer in answers { answer is none }
  }

  // The date is one that somebody gave, and nobody gave a later one.
  claim if result is :on(day) {
    (any answers in articles {
      any answer in answers { answer == some(:awaiting(day)) }
    })
      and every answers in articles {
        every answer in answers {
          if answer is some(:awaiting(given)) { given <= day }
        }
      }
  }

  // Nobody is called to the table while they have no instructions.
  claim if result is :now {
    every answers in articles {
      every answer in answers { answer is some(:ready) | some(:no_concern) }
    }
  }

  latest(articles.map(article_opening))
}

pub fn article_opening(answers: Answers) -> Opening {
  if answers.is_empty() { return :undated }
  latest(answers.map(opening_for))
}

pub table opening_for(answer: Stance?) -> Opening {
  none                              => :undated
  some(:awaiting(day))              => :on(day)
  some(:ready) or some(:no_concern) => :now
}

// Returns when all of these can open together.
pub fn latest(openings: [Opening]) -> Opening {
  claim every opening in openings { not result.is_before(opening) }
  claim result is :now or openings.has(result)

  var found = Opening.now
  for opening in openings {
    if found.is_before(opening) { found = opening }
  }

  found
}

// Returns the latest date that was given for any of these articles, if that's after today. Whatever
// the missing answers turn out to be, they can't open before then.
pub fn not_before(articles: [Answers], today: Date) -> Date? {
  claim if result is some(day) {
    today < day and any answers in articles {
      any answer in answers { answer == some(:awaiting(day)) }
    }
  }

  claim every answers in articles {
    every answer in answers {
      if answer is some(:awaiting(given)) { given <= (result else today) }
    }
  }

  given = articles.map(answers => latest(answers.map(answer => opening_for(answer else :ready))))
  if latest(given) is :on(day) and today < day { day } else { none }
}

pub fn Opening.is_before(self, other: Opening) -> Bool {
  // The claims on splits and on the board's order call this, so it has a claim of its own.
  claim result == match (self, other) {
    (:now, :on(_)) | (:now, :undated) | (:on(_), :undated) => true
    (:on(sooner), :on(later)) => sooner < later
    else => false
  }

  match (self, other) {
    (:undated, _) | (_, :now) => false
    (:on(mine), :on(theirs)) => mine < theirs
    else => true
  }
}

pub fn Opening.is_by(self, day: Date) -> Bool { not Opening.on(day).is_before(self) }

// Whether a bundle can usefully be opened on some day. It's `overdue` if its date will have come,
// but someone's word hasn't come when they said that it would.
pub type Outlook = clear | overdue | later | undated

pub fn outlook(articles: [Answers], today: Date, day: Date) -> Outlook {
  // The chair can count on a bundle that's clear, and isn't kept from any that they could count on.
  claim (result is :clear) == every answers in articles {
    not answers.is_empty() and every answer in answers {
      match answer {
        none => false
        some(:awaiting(due)) => today <= due and due <= day
        else => true
      }
    }
  }

  // Otherwise, a missing answer counts for most, and then word that's due after that day.
  spec is_missing = any answers in articles {
    answers.is_empty() or any answer in answers { answer is none }
  }

  spec is_due_later = any answers in articles {
    any answer in answers { answer is some(:awaiting(due)) and day < due }
  }

  spec was_due = any answers in articles {
    any answer in answers { answer is some(:awaiting(due)) and due < today }
  }

  claim (result is :undated) == is_missing
  claim (result is :later) == (not is_missing and is_due_later)
  claim (result is :overdue) == (not is_missing and not is_due_later and was_due)

  opening = bundle_opening(articles)
  if opening is :undated { return :undated }
  if not opening.is_by(day) { return :later }
  if articles.any(answers => has_overdue(answers, today)) { :overdue } else { :clear }
}

pub fn has_overdue(answers: Answers, today: Date) -> Bool {
  claim result == any answer in answers { answer is some(:awaiting(due)) and due < today }

  answers.any(answer => status_of(answer, today) is :overdue)
}
