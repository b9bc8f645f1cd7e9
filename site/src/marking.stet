// Marking one place or a run, which may take an offer to move people up.
import calls { CallError }
import widgets/dialog

// `what` is to be marked, and `moves` says who would go where.
pub data OfferWords { what: Text, moves: Text }

// If the mark is refused only where people can move up, this asks the foreman whether they should.
// Returns false if he turns that down.
pub fn mark_or_offer<T>(
  mark: fn() fails CallError,
  find_offer: fn() -> T? fails CallError,
  describe: fn(T, CallError) -> OfferWords,
  accept: fn(T) fails CallError,
) -> Bool {
  await mark() catch refusal {
    if refusal.code != "beneath" { fail refusal }
    offer = await find_offer() else fail refusal
    OfferWords { what, moves } = describe(offer, refusal)
    if not await dialog.confirm(
      "Move them up, and mark {what}?",
      moves,
      accept: "Move up and mark",
    ) {
      return false
    }

    await accept(offer)
  }

  true
}
