// The first screen sends each person on to their own work.
import router
import ../../src/account
import ./layout { Shell }

view Home() at "/" in Shell {
  live me = await Server.account.me()

  task move_on {
    restart on @me

    if @me.role is :chair { router.replace("/board") }
    if @me.delegation is not none { router.replace("/answers") }
  }

  if @me.role is :delegate and @me.delegation is none {
    <div class="empty">
      <h1>"You don't have a seat yet"</h1>
      <p>
        "Ask the chair to seat you with your delegation. This page will open as soon as they do."
      </p>
    </div>
  }
}
