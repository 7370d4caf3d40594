// The two ways in which a command can fail. Each has its own exit code, which main.stet gives.

// Something that the user gave can't be used, such as an option, a name, a phrase or a time zone.
pub data Mistake { message: Text }

pub Mistake is Shown {
  fn text(self) -> Text { @message }
}

// What was asked for makes sense, but couldn't be done, as when the saved file is damaged.
pub data Trouble { message: Text }

pub Trouble is Shown {
  fn text(self) -> Text { @message }
}
