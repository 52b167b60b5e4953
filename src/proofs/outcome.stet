// A request's reply or its refusal as one value, so that a proof can compare two of them.
import error

pub type Outcome<T> = replied(T) | refused(error.Error)

pub fn outcome<T>(answer: fn() -> T fails error.Error) -> Outcome<T> {
  :replied(answer() catch refusal { return :refused(refusal) })
}
