// A delegation's own answers.
import calls { Seen }
import time { Date }
import server/backend { Now, Tx, User }
import server/private_rows { Private }
import ../share/readiness { Stance }
import ./access
import ./account
import ./articles { Article }
import ./delegations
import ./state { Remark, State }

pub data Answer { stance: Stance, remark: Remark, author: Text, given_at: Moment }

pub fn Answer.new(db: State, saved: state.Answer) -> Answer {
  state.Answer { stance, remark, author_id, given_at } = saved
  Answer { stance, remark, author: account.name_of(db, author_id), given_at }
}

// A line names its delegation, so that a delegate who has been moved can't answer from their old
// screen.
pub data Line { delegation: Text, article: Article, answer: Answer? }
pub data Sheet { delegation: Text, today: Date, lines: List<Line> }

export query sheet(user: User, db: State, now: Now) -> Sheet {
  Sheet {
    delegation: delegation_name(db, user),
    today: db.today(now),
    lines: articles.all_open(db).map(article => line_for(db, user, article)),
  }
}

// Gives the same answer on each article in `seen`. If one is refused, none are saved.
export mutation give(
  user: User,
  edit db: State,
  edit tx: Tx,
  seen: Seen<List<Line>>,
  stance: Stance,
  remark: Remark,
) {
  delegation_id = access.own_delegation(db, user)
  if stance is :awaiting(day) and day < db.today(tx.now) {
    fail calls.invalid("That day has passed. Choose today or a later day.", field: "day")
  }

  answer = state.Answer { stance, remark, author_id: user.id, given_at: tx.now }
  for article_id in unchanged_articles(db, user, seen) {
    db.put_answer((delegation_id, article_id), Private(delegation_id, answer))
  }
}

// Leaves the articles in `seen` unanswered.
export mutation clear(user: User, edit db: State, seen: Seen<List<Line>>) {
  delegation_id = access.own_delegation(db, user)
  for article_id in unchanged_articles(db, user, seen) {
    db.remove_answer((delegation_id, article_id))
  }
}

// Returns the ids of the articles that were seen. It refuses if a colleague has answered on one
// since, or the chair has changed its heading.
fn unchanged_articles(db: State, user: User, seen: Seen<List<Line>>) -> List<Int> {
  ids = seen.value.map(line => line.article.id)
  seen.check_unchanged(ids.map(id => line_for(db, user, articles.get_open(db, id))))
  ids
}

fn line_for(db: State, user: User, article: Article) -> Line {
  Line {
    delegation: delegation_name(db, user),
    article,
    answer: access.own_answer(db, user, article.id).map(saved => Answer(db, saved)),
  }
}

fn delegation_name(db: State, user: User) -> Text {
  delegations.name_of(db, access.own_delegation(db, user))
}
