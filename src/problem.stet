// Why a command was refused, in words for its user.
pub data Problem { message: Text }

pub Problem is Shown {
  fn text(self) -> Text { @message }
}

pub fn Problem.new(message: Str) -> Problem { Problem { message } }
