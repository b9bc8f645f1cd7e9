// An invented crew, and three half days of their work.
import ../share/tower { Floor, Job, JobTitle, Shaft }
import ../share/trades { Trade }
import ./sheet { Booking, Sheet, Standing }
import ./state { UserName }

pub table Extra | full_name: UserName | trade: Trade {
  marta         | "Marta Kowal"       | :mechanic
  desmond       | "Desmond Achebe"    | :mechanic
  ruben         | "Rubén Salas"       | :mechanic
  ingrid        | "Ingrid Voss"       | :mechanic
  tom           | "Tom Brannigan"     | :mechanic
  priya         | "Priya Nair"        | :apprentice
  cal           | "Cal Whitlock"      | :apprentice
  yusuf         | "Yusuf Demir"       | :electrician
  lena          | "Lena Park"         | :electrician
  hank          | "Hank Dubois"       | :welder
  rosa          | "Rosa Quintero"     | :drywaller
  owen          | "Owen Tuilagi"      | :fitter
}

// No account has such an id, so nobody can sign in as one of them.
pub fn Extra.id(self) -> Text { "sample-{@name}" }

// The welder's places are all in this run.
pub fn plan_for(index: Int, run: Int) -> Sheet {
  var plan = Sheet {}
  match index.floor_mod(3) {
    0 => plan_rails(edit plan)
    1 => plan_doors(edit plan)
    else => plan_ropes(edit plan)
  }

  if edit plan.bookings.get(Extra.hank.id()) is some(welding) { welding.run = run }
  plan
}

const waiting: Standing = :pencilled(:no_escort_yet)

fn beside(mechanic: Extra) -> Standing { :accompanied(mechanic.id()) }

fn add(
  edit plan: Sheet,
  who: Extra,
  title: JobTitle,
  place: (Shaft, Floor, Floor),
  standing: Standing = :mechanic,
  is_overhead: Bool = false,
) {
  (shaft, lowest, highest) = place
  plan.bookings[who.id()] = Booking {
    job: Job { title, shaft, lowest, highest },
    standing,
    is_overhead,
  }
}

fn plan_rails(edit plan: Sheet) {
  add(edit plan, :marta, "Hoisting guide rails", (:a, 7, 9), is_overhead: true)
  add(edit plan, :priya, "Bolting fishplates", (:a, 9, 9), beside(:marta))
  add(edit plan, :tom, "Setting the governor", (:a, 13, 14))
  add(edit plan, :desmond, "Aligning rails", (:b, 3, 9))
  add(edit plan, :yusuf, "Shaft lighting", (:b, 4, 6), beside(:desmond))
  add(edit plan, :rosa, "Boarding shaft wall", (:b, 11, 13), waiting)
  add(edit plan, :ruben, "Escort duty", (:c, 5, 5))
  add(edit plan, :hank, "Welding a beam", (:c, 4, 5), beside(:ruben), is_overhead: true)
  add(
    edit plan,
    :owen,
    "Sprinkler head",
    (:c, 11, 12),
    :pencilled(:escort_withdrew(Extra.ingrid.id())),
  )
  add(edit plan, :ingrid, "Pit buffers", (:d, 0, 1))
}

fn plan_doors(edit plan: Sheet) {
  add(edit plan, :marta, "Landing doors", (:a, 1, 5))
  add(edit plan, :priya, "Grouting sills", (:a, 1, 2), beside(:marta))
  add(edit plan, :lena, "Call button wiring", (:a, 3, 5), beside(:marta))
  add(edit plan, :tom, "Plumbing the shaft", (:a, 10, 14))
  add(edit plan, :desmond, "Lifting the machine", (:b, 12, 14), is_overhead: true)
  add(edit plan, :cal, "Rigging", (:b, 14, 14), beside(:desmond))
  add(edit plan, :rosa, "Fire taping", (:d, 4, 7), waiting)
}

fn plan_ropes(edit plan: Sheet) {
  add(edit plan, :ingrid, "Roping the car", (:d, 5, 7), is_overhead: true)
  add(edit plan, :ruben, "Rail brackets", (:c, 6, 10))
  add(edit plan, :cal, "Drilling anchors", (:c, 7, 8), beside(:ruben))
  add(edit plan, :yusuf, "Sump pump feed", (:b, 0, 1), waiting)
}
