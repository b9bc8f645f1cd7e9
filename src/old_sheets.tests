import calls { Seen }
import time { Date }
import server/scenarios { anonymous, checkpoint, kill, start }
import ../share/shifts { Shift, march }
import ./escorts
import ./main { play }
import ./notices
import ./reset
import ./roster
import ./runs
import ./site_crew { Hand, job, mailed_code, setting, signed_in, the_foreman }

// The last build with SheetV1 saved these, after its foreman had loaded the sample on the afternoon
// of January 8, 2027.
const state_0: [u8] = embed "../test/first_version/state.0"
const state_1: [u8] = embed "../test/first_version/state.1"
const state_end: [u8] = embed "../test/first_version/state.end"

// A scene can't check a password that a real server hashed.
fn foreman_with_new_password() -> Hand {
  since = checkpoint()
  anonymous().send(Server.reset.send_link("foreman@example.com"))
  anonymous().send(Server.reset.set_password(mailed_code("foreman", since), "a-password"))
  the_foreman()
}

fn lines(viewer: Hand, shift: Shift) -> List<Text> {
  viewer.entries(shift).map(entry => {
    (work, mark) = (entry.place.job, if entry.place.is_overhead { ", overhead" } else { "" })
    "{entry.name}: {work.title}, {work.place_text()}{mark}. {entry.status}"
  })
}

test "an earlier build's sample opens with its pairs moved up, though it has ended" with scenarios {
  play(
    files: [("data/state.0", state_0), ("data/state.1", state_1), ("data/state.end", state_end)],
    () => {
      foreman = foreman_with_new_password()
      day = Date.parse("2027-01-08") else panic("that's a date")
      first = Shift { day, half: :afternoon }
      for index in 0..10 {
        shift = Shift.from_number(first.number() + index) else panic("that's a half day")
        expect lines(foreman, shift) == match index % 3 {
          0 => rails
          1 => doors
          else => ropes
        }
      }
    },
  )
}

// The last build without runs saved these in a scene. Its foreman loaded the sample, and booked Wes
// for Monday morning and then for Tuesday morning.
const before_runs_0: [u8] = embed "../test/before_runs/state.0"
const before_runs_1: [u8] = embed "../test/before_runs/state.1"

test "what was saved before there were runs opens as it was, with its notices" with scenarios {
  play(files: [("data/state.0", before_runs_0), ("data/state.1", before_runs_1)], () => {
    (foreman, wes) = (the_foreman(), signed_in("Wes"))
    brackets: List<Text> = [
      "Wes: Brackets, Shaft B, floors 13–14. Pencilled in until a mechanic signs up.",
    ]
    for index in 0..10 {
      shift = Shift.from_number(march(1).number() + index) else panic("that's a half day")
      sample = [rails, doors, ropes][index % 3]
      expect lines(foreman, shift).sorted()
        == (if index is 0 | 2 { sample + brackets } else { sample }).sorted()
    }

    told = "The foreman booked you for “Brackets” (Shaft B, floors 13–14). Pencilled in until a mechanic signs up."
    expect wes.send(Server.notices.mine()).map(it => it.text) == [told, told]
    expect wes.send(Server.roster.coming()).all(entry => entry.place.run is none)

    // Every scene numbers its calls alike, so without its own key this would be taken for a repeat.
    claiming = Server.runs.book([march(8), march(9)], foreman.id, job("Rails", :a, 2, 6))
    foreman.client.with_header("idempotency-key", "first-run").send(claiming)
    kill()
    start([])
    expect foreman.coming().map(entry => entry.place.run) is [some(one), some(other)]
      and one == other
  })
}

// The last build that could take a mechanic's place away saved these in a scene. Shaft D takes two,
// and has Wes and Eli in pencil on Wednesday morning. On Monday morning, Mia was accompanying Wes
// until her place was handed over to Max.
const no_kept_place_0: [u8] = embed "../test/no_kept_place/state.0"
const no_kept_place_1: [u8] = embed "../test/no_kept_place/state.1"

test "a shaft with no place left for a mechanic opens, and its headcount can be raised"
    with scenarios {
  play(files: [("data/state.0", no_kept_place_0), ("data/state.1", no_kept_place_1)], () => {
    (foreman, mia) = (the_foreman(), signed_in("Mia"))
    signing_up = Server.escorts.accompany(Seen.of(foreman.entries(march(3))[0].place))
    expect mia.with_header("idempotency-key", "early").send(signing_up) fails e
      and e.message.starts_with("Shaft D is full.")

    // It's in the way of nothing else.
    foreman.client.with_header("idempotency-key", "claim")
      .send(foreman.booking(job("Rails", :a, 2, 6), march(3)))
    for i, change in [setting(:c, 5, 4), setting(:d, 2, 2), setting(:d, 2, 3)] {
      _ = foreman.client.with_header("idempotency-key", "headcount-{i}").send(change)
    }

    mia.with_header("idempotency-key", "sign-up").send(signing_up)
    expect foreman.entries(march(3)).count(entry => entry.escort?.name == "Mia") == 1
  })
}

test "a reason that an earlier handover saved stays as it was" with scenarios {
  play(files: [("data/state.0", no_kept_place_0), ("data/state.1", no_kept_place_1)], () => {
    (wes, why) = (signed_in("Wes"), "Back in pencil, because Mia withdrew.")
    expect wes.send(Server.notices.mine()).map(it => it.text) == [why]
    expect wes.send(Server.roster.coming()).first_where(it => it.is_mine)?.status == why
  })
}

const rails: List<Text> = [
  "Tom Brannigan: Setting the governor, Shaft A, floors 13–14. Confirmed.",
  "Priya Nair: Bolting fishplates, Shaft A, floor 9. Confirmed, with Marta Kowal accompanying.",
  "Marta Kowal: Hoisting guide rails, Shaft A, floors 7–9, overhead. Confirmed.",
  "Rosa Quintero: Boarding shaft wall, Shaft B, floors 11–13. Pencilled in until a mechanic signs up.",
  "Desmond Achebe: Aligning rails, Shaft B, floors 3–9. Confirmed.",
  "Yusuf Demir: Shaft lighting, Shaft B, floors 4–6. Confirmed, with Desmond Achebe accompanying.",
  "Owen Tuilagi: Sprinkler head, Shaft C, floors 11–12. Back in pencil, because Ingrid Voss withdrew.",
  "Rubén Salas: Escort duty, Shaft C, floor 5. Confirmed.",
  "Hank Dubois: Welding a beam, Shaft C, floors 4–5, overhead. Confirmed, with Rubén Salas accompanying.",
  "Ingrid Voss: Pit buffers, Shaft D, pit to floor 1. Confirmed.",
]

const doors: List<Text> = [
  "Tom Brannigan: Plumbing the shaft, Shaft A, floors 10–14. Confirmed.",
  "Lena Park: Call button wiring, Shaft A, floors 3–5. Confirmed, with Marta Kowal accompanying.",
  "Marta Kowal: Landing doors, Shaft A, floors 1–5. Confirmed.",
  "Priya Nair: Grouting sills, Shaft A, floors 1–2. Confirmed, with Marta Kowal accompanying.",
  "Cal Whitlock: Rigging, Shaft B, floor 14. Confirmed, with Desmond Achebe accompanying.",
  "Desmond Achebe: Lifting the machine, Shaft B, floors 12–14, overhead. Confirmed.",
  "Rosa Quintero: Fire taping, Shaft D, floors 4–7. Pencilled in until a mechanic signs up.",
]

const ropes: List<Text> = [
  "Yusuf Demir: Sump pump feed, Shaft B, pit to floor 1. Pencilled in until a mechanic signs up.",
  "Rubén Salas: Rail brackets, Shaft C, floors 6–10. Confirmed.",
  "Cal Whitlock: Drilling anchors, Shaft C, floors 7–8. Confirmed, with Rubén Salas accompanying.",
  "Ingrid Voss: Roping the car, Shaft D, floors 5–7, overhead. Confirmed.",
]

test "if both of a pair were marked, both move up, and someone in pencil beside them stays" {
  on_seven_to_nine = job("Hoisting", :a, 7, 9)
  var saved = SheetV1 { kept_marks: Set.of<Text>(["max"]) }
  saved.bookings["mia"] = Booking { job: on_seven_to_nine, standing: :mechanic, is_overhead: true }
  saved.bookings["wes"] = Booking {
    job: on_seven_to_nine,
    standing: :accompanied("mia"),
    is_overhead: true,
  }

  saved.bookings["dot"] = Booking { job: on_seven_to_nine, standing: :pencilled(:no_escort_yet) }
  upgraded = upgrade(saved)
  expect upgraded.bookings.values().map(it => it.job.lowest) == [9, 9, 7]
  expect upgraded.kept_marks.has("max")
}
