// The controls that draw a new month from the lucky dip.
import icons { Icon }
import router
import widgets/menus
import ./links
import ./rules/lucky_dip { Difficulty, ticket_count }

// The ticket goes in the address, so that the month outlasts a reload and can be sent to a friend.
pub fn draw_ticket(difficulty: Difficulty) {
  router.push(links.to_ticket(difficulty, Random.below(ticket_count)))
}

pub view DipMenu(...button) {
  <menus.Menu ...>
    view label() {
      <Icon name={icons.dices}/>
      <span class="words">"Lucky dip"</span>
    }
    for difficulty in Difficulty.all {
      <menus.MenuItem on.click={draw_ticket(difficulty)}>
        "{difficulty.title}: {difficulty.thing_count} things"
      </menus.MenuItem>
    }
  </menus.Menu>
}
