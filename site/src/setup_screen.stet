// Where the foreman sets the headcounts and the site's clock.
import editing { Draft }
import router
import text_search
import widgets/combobox
import widgets/toasts
import ../../share/tower
import ../../src/sample
import ../../src/site_setup { Setup, ShaftLimit }
import ./layout { Shell }

view SetupScreen() at "/site" in Shell {
  live setup = await Server.site_setup.current()
  live has_sample = await Server.sample.is_loaded()

  <title>"Site"</title>
  <main class="flow narrow">
    <h1>{tower.tower_name}</h1>
    <section>
      <h2>"Headcounts"</h2>
      <p class="muted">
        "The most people in a shaft at once, counting those in pencil. Zero shuts it."
      </p>
      <ul class="list">
        for limit in @setup.limits { <li><HeadcountForm limit={limit}/></li> }
      </ul>
    </section>
    <section>
      <h2>"The site's clock"</h2>
      <p class="muted">
        "It's {@setup.local_time} on site. A half day locks when it ends by this clock."
      </p>
      <ClockForm setup={@setup}/>
    </section>
    <section>
      <h2>"Sample crew"</h2>
      <p class="muted">
        "Twelve invented people and five days of their work. Clear them before the roster is used for real."
      </p>
      <div class="row">
        if @has_sample {
          <button on.click={await Server.sample.clear()}>"Clear the sample"</button>
        } else {
          <button
            on.click={
              await Server.sample.load()
              router.push("/")
            }
          >
            "Load the sample"
          </button>
        }
      </div>
    </section>
  </main>
}

view HeadcountForm(limit: ShaftLimit) {
  live shaft = limit.shaft
  var draft = Draft.of(limit.headcount)

  <form
    class="headcount"
    edits={edit @draft}
    key={@shaft.name}
    on.submit={
      await Server.site_setup.set_headcount(@shaft, form)
      toasts.show("{@shaft.label}'s headcount has been saved.", kind: :success)
    }
  >
    <p class="shaft">
      <strong>{@shaft.label}</strong>
      <span class="muted">" {@shaft.purpose}, {tower.floors_text(0, @shaft.top)}"</span>
    </p>
    <input
      type="number"
      min="0"
      max={tower.max_headcount}
      aria-label="{@shaft.label}'s headcount"
      value={edit @draft}
      required
    />
    <button aria-label="Save {@shaft.label}">"Save"</button>
  </form>
}

view ClockForm(setup: Setup) {
  live zones = Server.site_setup.time_zones()
  var draft = Draft.of(setup.time_zone)
  live matches = (@zones else []).filter(
    name => text_search.contains(name.replace("_", " "), @draft.text().replace("_", " "))
  )

  <form
    class="row"
    edits={edit @draft}
    key={1}
    on.submit={
      await Server.site_setup.set_time_zone(form)
      toasts.show("The clock has been set.", kind: :success)
    }
  >
    <div>
      <combobox.Combobox
        aria-label="Time zone"
        placeholder="Type the nearest large city"
        text={@draft.text()}
        options={@matches[..min(@matches.size, 8)]}
        on.input={@draft.set(value)}
        on.pick={@draft.set(value)}
      >
        view row(name) { {name} }
      </combobox.Combobox>
    </div>
    <button>"Set the clock"</button>
  </form>
}
