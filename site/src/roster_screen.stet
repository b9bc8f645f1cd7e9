// The first screen.
import ../../src/account
import ./layout { Shell }

view RosterScreen() at "/" in Shell {
  live me = await Server.account.me()

  <main class="flow">
    <h1>
      if @me.trade is none { "The foreman hasn't let you in yet." } else { "You're on the crew." }
    </h1>
  </main>
}
