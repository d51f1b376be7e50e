// An article's number and title. These are saved, so a change here needs `stet accept`.
import ./numbering { ArticleNumber }

// A form shows the message that follows `where`.
pub type Title = Text
  where not it.is_blank() and it.char_count() <= 200, "Enter a title of up to 200 characters."

pub data Heading { number: ArticleNumber, title: Title }

pub fn Heading.position(self) -> (Int, Int) {
  numbering.position(@number) else panic("every ArticleNumber has one")
}
