// The projection. It plays out the rest of the year, so it's worked out away from the page's
// thread.
import worker
import ./figures
import ./play
import ./rules/foreman
import ./rules/journal { Journal, Move, apply }
import ./rules/score { Score }

// A quick run of presses starts no work that the next would only stop.
const settling_time = 100ms

// What the projection would be after the move, or else what it is now.
pub helper after(move: Move?) {
  // The answer is kept with what was asked, so that it can't be shown for anything else.
  var answer: (Journal, Move?, Score)? = none

  // This is none while it's being worked out.
  pub live score: Score? = if @answer is some((journal, asked, score))
      and journal == play.journal
      and asked == move {
    score
  } else {
    none
  }

  task work_out {
    run while not play.year.is_over()
    restart on play.journal, move

    await sleep(settling_time)
    (journal, asked, benchmark) = (play.journal, move, figures.benchmark)
    var year = copy play.year
    if asked is some(next) {
      apply(edit year, next) catch _ { return }
    }

    // If no worker can be loaded, as when the network has gone, the page does the work itself.
    ending = await worker.run(() => foreman.projection(year, benchmark))
      else foreman.projection(year, benchmark)
    @answer = (journal, asked, ending)
  }
}

live unchanged = after(none)
pub live as_it_stands = @unchanged.score
