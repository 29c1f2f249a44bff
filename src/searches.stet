// A run's two searches for bad rows: those that the service refuses (refusals.stet), and those that
// are too large to send (sendable.stet). Both ask for quotes of a piece's parts, which are free and
// are left to expire. Both keep what they learn in `Searches` as they go, so when a quote fails,
// the run only has to bring the piece back in its next round.
//
// They differ in three ways:
// - What they keep. Rows may be refused only when they're together, so those answers are kept for
//   just one piece. A row that has fitted once will again, and a large piece is cut many times, so
//   the rows that fit are kept for the whole run.
// - Whether they give up. An unsendable piece can always be halved, at the risk of a fee, so
//   that search gives up on a quote that keeps failing. Only quotes can show which rows are
//   refused, so that search goes on for as long as the run does.
// - How they resume. A refused piece isn't quoted again, since that would count as progress in
//   every round, and the run might never lose its patience. An unsendable one is, which does no
//   harm, as its search gives up by itself.
import ./caller { Caller, new_job_id }
import ./pieces { Piece, times_included }
import ./refusals { Blame, Search }
import ./sendable { Sendable }
import ./service { Quote, Trouble }
import ./study { Study }

pub const unsendable_message = "it's too large to send"

pub type Searches {
  today: read Study,
  unfinished: Map<Piece, Search> = Map(),  // for refused rows
  sendable: Sendable = Sendable.new(),
  failed_once: Set<Piece> = Set(),  // the parts whose quotes have failed in a search for size
}

pub fn Searches.new(today: Study) -> Searches { Searches { today } }

fn quote_part(edit calls: Caller, probe: Piece, today: Study) -> Quote {
  calls.quote(new_job_id(), probe.work(today))
}

// Returns the service's message, if it has refused this piece and that search is unfinished.
pub fn Searches.earlier_refusal(self, piece: Piece) -> Text? { @unfinished.get(piece)?.message }

// Finds the rows that got a piece refused with this message.
pub fn Searches.blame(edit self, piece: Piece, message: Str, edit calls: Caller) -> Blame {
  edit search = @unfinished.get_or_insert_by(piece, () => Search(piece, message))
  blame = search.run(probe => objection_to(probe, quote_part(edit calls, probe, @today)))
  _ = @unfinished.swap_remove(piece)
  blame
}

// Returns the message to blame a part of a refused piece with, or none to count it as accepted.
fn objection_to(probe: Piece, quote: Quote) -> Text? {
  match quote {
    :price(_) => none
    :refused(message) => message

    // A single pair that can't be sent can never be bought. A larger part may only need cutting, so
    // its size is no reason to blame its rows. They stay in the rest of the piece, which is quoted
    // again, and is then cut or searched as it needs.
    :unsendable => if probe.pair_count() == 1 { unsendable_message } else { none }
  }
}

type GaveUp { trouble: Trouble }

// Cuts a piece that's too large to send in two, or returns none if none of its pairs can be sent.
pub fn Searches.cut(edit self, piece: Piece, edit calls: Caller) -> (Piece, Piece)? {
  claim if succeeds and result is some((first, second)) {
    every building: Int, storm: Int {
      times_included(first, building, storm) + times_included(second, building, storm)
        == times_included(piece, building, storm)
    }
  }

  @sendable.cut(piece, probe => {
    quote = quote_part(edit calls, probe, @today) catch Trouble(trouble) {
      // Each quote gets a second try, if there's another round to make it in.
      if @failed_once.add(probe) and calls.pause() is not none { fail trouble }
      fail GaveUp { trouble }
    }

    quote is not :unsendable
  }) catch GaveUp(ending) {
    calls.tolerate("a quote for {piece.basin(@today)}", ending.trouble)
    piece.halves()
  }
}
