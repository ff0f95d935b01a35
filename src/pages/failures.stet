// What can go wrong with a store, besides an `io.Error`.
import io

pub data Damaged { problem: Text }

Damaged is Shown {
  fn text(self) -> Text { "the store is damaged: {@problem}" }
}

// The change can be read, so making it again would make it twice.
pub data Unconfirmed { cause: io.Error }

Unconfirmed is Shown {
  fn text(self) -> Text {
    "the change was made, but a power cut could still undo it: {@cause}"
  }
}

pub data StrayJournal { name: Text }

StrayJournal is Shown {
  fn text(self) -> Text {
    "{@name} wasn't written for the pages beside it, so move it aside to use them"
  }
}
