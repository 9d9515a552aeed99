// Limits a search's work. A step is a few nanoseconds. Whatever a search stores is charged extra
// steps, so that the limit bounds its memory too.

pub type Budget { steps_left: Int }
pub data OutOfSteps {}

pub fn Budget.new(steps: Int) -> Budget { Budget { steps_left: steps } }

pub fn Budget.spend(edit self, steps: Int) {
  if steps > @steps_left { fail OutOfSteps {} }
  @steps_left -= steps
}
