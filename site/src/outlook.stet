// The projection. It plays out the rest of the year, so it's worked out away from the page's
// thread.
import worker
import ./play
import ./rules/foreman
import ./rules/journal { Journal }
import ./rules/score { Score }

// A quick run of presses starts no work that the next would only stop.
const settling_time = 100ms

helper projected() {
  // The answer is kept with what was asked, so that it can't be shown for anything else.
  var answer: (Journal, Score)? = none

  // This is none while it's being worked out.
  pub live score: Score? = if @answer is some((record, score)) and record == play.history {
    score
  } else {
    none
  }

  task work_out {
    run while not play.year.is_over()
    restart on play.history

    await sleep(settling_time)
    (record, year, benchmark) = (play.history, play.year, play.benchmark)

    // If no worker can be loaded, as when the network has gone, the page does the work itself.
    ending = await worker.run(() => foreman.projection(year, benchmark))
      else foreman.projection(year, benchmark)
    @answer = (record, ending)
  }
}

live as_it_stands = projected()
pub live projection = @as_it_stands.score
