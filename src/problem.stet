// A reason to stop, in words for the person who runs the program.
pub data Problem { message: Text }

pub fn Problem.new(take message: Text) -> Problem { Problem { message } }

pub Problem is Shown {
  fn text(self) -> Text { @message }
}
