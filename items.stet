// What speech is made of, once its commands and numbers have been found.
import ./numbers { Number }
import ./tokens { SpokenCommand }

// Each keeps the words that were said for it, so that it can be replaced as a whole.
pub type Item =
  | word(Text)
  // A figure and any of its words that stay words, or a number that stays in words altogether.
  | number(Number)
  | command(SpokenCommand)

pub fn Item.said(self) -> List<Text> {
  match self {
    :word(word) => [word]
    :number(number) => number.said
    :command(command) => command.said
  }
}

pub spec fn said_for(items: [Item]) -> [[u8]] {
  last = items.last() else return []
  said_for(items[..items.size - 1]) + match last {
    :word(word) => [word]
    :number(number) => number.said
    :command(command) => command.said
  }
}
