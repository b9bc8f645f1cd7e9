// The buttons for a place. The server says which of them the viewer gets.
import calls
import ../../src/escorts
import ../../src/moving_up { Offer }
import ../../src/places
import ../../src/roster { Entry }
import ./focus { Focus, Span }
import ./marking { OfferWords }
import ./place_dialogs { HandoverDialog, WithdrawalDialog }

pub view PlaceActions(entry: Entry, edit focus: Focus) {
  var is_handing_over = false
  var is_withdrawing = false
  live place = entry.place
  live decision = calls.deciding_on(@place)

  fn begin_change() { @focus = :claiming(Span.of(@place.job), @place.person_id) }

  fn flip_mark() {
    _ = await marking.mark_or_offer(
      mark: () => await Server.places.set_overhead(@decision.seen, not @place.is_overhead),
      find_offer: () => await Server.moving_up.offer(@place),
      describe: (offer, refusal) => OfferWords {
        what: "“{offer.to_mark.place.job.title}”",
        moves: "{refusal.message} {moves_text(offer)}",
      },
      accept: offer => await Server.moving_up.accept(offer),
    )
  }

  <div class="row actions">
    if entry.may.accompany and entry.work_above is none {
      <AccompanyButton entry={entry} class="primary"/>
    }
    if entry.may.stop_accompanying {
      <button on.click={await Server.escorts.stop(@decision.seen)}>"Stop accompanying"</button>
    }
    if entry.may.mark {
      <button on.click={await flip_mark()}>
        if @place.is_overhead { "Clear overhead mark" } else { "Mark overhead" }
      </button>
    }
    if entry.may.hand_over {
      <button on.click={@is_handing_over = true}>"Hand over"</button>
    }
    if entry.may.change {
      <button on.click={begin_change()}>"Change"</button>
      <button on.click={@is_withdrawing = true}>"Withdraw"</button>
    }
  </div>
  if @is_handing_over {
    <HandoverDialog entry={entry} on.close={@is_handing_over = false}/>
  }
  if @is_withdrawing {
    <WithdrawalDialog
      entry={entry}
      on.withdraw={await Server.places.withdraw(@decision.seen, value)}
      on.close={@is_withdrawing = false}
    />
  }
}

fn moves_text(offer: Offer) -> Text {
  offer.moves.map(move => "{move.name} would move up to {move.new_floors}.").join(" ")
}

pub view AccompanyButton(entry: Entry, ...button) {
  live decision = calls.deciding_on(entry.place)

  <button
    aria-label="Accompany {entry.name}"
    on.click={await Server.escorts.accompany(@decision.seen)}
    ...
  >
    "Accompany"
  </button>
}
