// The first address sends each person on to the screen that they work in.
import router
import ../../src/account
import ./layout { Shell }

view StartScreen() at "/" in Shell {
  live powers = await Server.account.my_powers()

  task go_on {
    router.replace(
      if @powers.is_coordinator { "/plan" } else if @powers.is_crew { "/days" } else { "/home" }
    )
  }

  <p class="muted">"One moment…"</p>
}
