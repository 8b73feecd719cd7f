// What an innkeeper's screens share.
import icons { Icon }
import time { Date }

// Moves a screen that shows two weeks from `first`. When `from` is none, it starts today.
pub view FortnightPicker(first: Date, edit from: Date?) {
  <div class="row">
    <button class="icon" aria-label="Two weeks earlier" on.click={@from = first.plus_days(-14)}>
      <Icon name={icons.chevron_left}/>
    </button>
    <button disabled={@from is none} on.click={@from = none}>"Today"</button>
    <button class="icon" aria-label="Two weeks later" on.click={@from = first.plus_days(14)}>
      <Icon name={icons.chevron_right}/>
    </button>
  </div>
}

pub view NoInns() {
  <div class="empty">
    <Icon name={icons.house}/>
    <h1>"You have no inns yet"</h1>
    <p>"The organizer lists the inns on the Route page, and says who keeps each one."</p>
  </div>
}
