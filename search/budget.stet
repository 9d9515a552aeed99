// Limits a search's work. A step is a few nanoseconds. Whatever a search keeps is charged about a
// step for each byte, so that the limit bounds its memory too.

pub type Budget { steps_left: Int }
pub data OutOfSteps {}

pub fn Budget.new(steps: Int) -> Budget { Budget { steps_left: steps } }

pub fn Budget.spend(edit self, steps: Int) {
  if steps > @steps_left { fail OutOfSteps {} }
  @steps_left -= steps
}

// Checks that there's room for something that will soon be freed, without charging for it.
pub fn Budget.check_room(self, bytes: Int) {
  if bytes > @steps_left { fail OutOfSteps {} }
}

// A separate budget, with one of `parts` equal parts of the steps that are left.
pub fn Budget.share(self, parts: Int) -> Budget { Budget { steps_left: @steps_left / parts } }

// Gives two ways of doing one job turns, with four times the steps each round, until one finishes.
// So it takes no more than a few times the steps of whichever suits the job.
pub fn Budget.either<T: Owned>(
  edit self,
  first_steps: Int,
  first: fn(edit Budget) -> T fails OutOfSteps,
  second: fn(edit Budget) -> T fails OutOfSteps,
) -> T {
  require first_steps > 0

  var steps = i128(first_steps)
  while @steps_left > 0 {
    if @attempt(steps, first) is some(done) { return done }
    if @attempt(steps, second) is some(done) { return done }
    steps *= 4
  }

  fail OutOfSteps {}
}

// An attempt that fails uses up all of its steps.
fn Budget.attempt<T: Owned>(
  edit self,
  steps: i128,
  job: fn(edit Budget) -> T fails OutOfSteps,
) -> T? {
  var part = Budget.new(Int(min(steps, @steps_left)))
  @steps_left -= part.steps_left
  done = job(edit part) catch OutOfSteps { return none }
  @steps_left += part.steps_left
  done
}

const bytes_in_the_cache = 1 << 20
const steps_to_miss_the_cache = 30

// What it adds, on average, to read from a random place in a table of this many bytes. A read that
// the processor's cache can't answer takes as long as dozens of other steps.
pub fn steps_to_jump(bytes: Int) -> Int {
  if bytes <= bytes_in_the_cache { return 0 }
  steps_to_miss_the_cache * (bytes - bytes_in_the_cache) / bytes
}
