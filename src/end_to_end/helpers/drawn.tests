// The types from which several files' tests draw their inputs.
import /src/fake_service { Habit }

pub type SiteCount = Int where 1 <= it <= 6
pub type PlaceCount = Int where 1 <= it <= 3
pub type Seconds = Int where 0 <= it <= 70
pub type Target = Int where 1 <= it <= 900
pub type Conduct = accepts(Seconds) | refuses(Seconds) | ignores

pub fn Conduct.habit(self) -> Habit {
  match self {
    :accepts(seconds) => :accepts(1s * seconds)
    :refuses(seconds) => :refuses(1s * seconds)
    :ignores => :ignores
  }
}
