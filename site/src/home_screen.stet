// The first screen sends each person on to their work.
import icons { Icon }
import router
import ../../src/account
import ./layout { Shell }

view Home() at "/" in Shell {
  live me = await Server.account.me()

  task go_to_work {
    restart on @me.role

    if @me.allowed.has(:manage) {
      router.replace("/route")
    } else if @me.allowed.has(:plan) {
      router.replace("/plan")
    } else if @me.allowed.has(:host) {
      router.replace("/arrivals")
    }
  }

  if @me.allowed.is_empty() {
    <div class="empty">
      <Icon name={icons.hourglass}/>
      <h1>"Welcome, {@me.name}"</h1>
      <p>
        "Ask the organizer to make you an agent or an innkeeper. This page will change when they have."
      </p>
    </div>
  }
}
